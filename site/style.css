@import "stet/look";

@palette { color: #c8322f; gray: warm }

:root {
  --ink: #2a1626;
  --paper: #fff4dc;
  --gold: #f6c445;
  --font-heading: "Iowan Old Style", "Palatino Linotype", Palatino, Georgia, serif;
}

main { height: 100dvh; }
.scene { display: block; width: 100%; height: 100%; background: var(--ink); }

.room-studio { --wall: #3f8f92; --panel: #276068; --floor: #d9a066; }
.room-attic { --wall: #c98f58; --panel: #8a5634; --floor: #b7855c; }
.room-linen_room { --wall: #8ea6dc; --panel: #5a6cae; --floor: #e6dac6; }
.room-landing { --wall: #6f9f68; --panel: #416c4b; --floor: #c98f5d; }
.room-stairs { --wall: #dcae55; --panel: #9a6234; --floor: #a26a44; }
.room-library { --wall: #9a4452; --panel: #5f2c38; --floor: #b98658; }
.room-conservatory { --wall: #86c6ad; --panel: #468f7c; --floor: #d98a66; }
.room-dining_room { --wall: #54609f; --panel: #353c70; --floor: #c79a6b; }
.room-gallery { --wall: #d38888; --panel: #94505e; --floor: #e8e0d4; }
.room-music_room { --wall: #9470b4; --panel: #5e4482; --floor: #d6a66e; }
.room-hall { --wall: #e2a45c; --panel: #a85c3c; --floor: #efe3cb; }
