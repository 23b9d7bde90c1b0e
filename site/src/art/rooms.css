/* Each room sets --wall, --panel and --floor, in the page's own style sheet. */
.wall { fill: var(--wall); }
.wallpaper { stroke: #fff2; stroke-dasharray: 20 20; stroke-dashoffset: 10; }
.panel { fill: var(--panel); }
.rail { stroke: var(--paper); stroke-width: 8; }
.frame-edge, .frame, .jamb { fill: none; stroke-linejoin: round; }
.frame-edge { stroke: var(--ink); stroke-width: 36; }
.frame { stroke: var(--paper); stroke-width: 31; }
.jamb { stroke: var(--ink); stroke-width: 6; }

.side-wall { fill: color-mix(in srgb, var(--wall), var(--ink) 26%); }
.side-wall.striped { fill: color-mix(in srgb, var(--wall), var(--ink) 21%); }
.side-panel { fill: color-mix(in srgb, var(--panel), var(--ink) 24%); }
.inlay { fill: #0002; }
.ceiling { fill: color-mix(in srgb, var(--wall), var(--ink) 48%); }
.gloom { fill: var(--ink); }
.window { fill: #bfe6f2; stroke: var(--paper); stroke-linejoin: round; }
.painted-sky { fill: #f3c9a0; }
.painted-sun { fill: #e2573b; }
.painted-sea { fill: #34708f; }
.gilt { fill: none; stroke: var(--gold); stroke-linejoin: round; }
.floor { fill: var(--floor); }
.tiles { fill: #2a16261f; }
.runner { fill: #a82b34; }
.nosing { fill: #fff4dc70; }
