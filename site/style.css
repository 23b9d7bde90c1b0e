@import "stet/look";

@palette { color: #c8322f; gray: warm }

:root {
  --ink: #2a1626;
  --paper: #fff4dc;
  --gold: #f6c445;
  --font-heading: "Iowan Old Style", "Palatino Linotype", Palatino, Georgia, serif;
}

main { height: 100dvh; }
.scene { display: block; width: 100%; height: 100%; }
