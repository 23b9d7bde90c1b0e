path, rect, circle { stroke: var(--ink); stroke-width: 2.5; stroke-linejoin: round; }

.tint-0 { fill: #d8483c; }
.tint-1 { fill: var(--gold); }
.tint-2 { fill: var(--paper); }
.tint-3 { fill: #3f7fc4; }

.gilt { fill: var(--gold); }
.backdrop { fill: #43304a; }
.sitter { fill: var(--suit); }
.timber { fill: #6e4129; }
.ivory { fill: var(--paper); }
.sky { fill: #bfe6f2; }
.hands { fill: none; stroke-width: 5; stroke-linecap: round; }
.leaf { fill: #3c8a4d; }
.glaze { fill: none; stroke: #3f7fc4; stroke-width: 9; stroke-dasharray: 9 6; }
.stave { stroke: #fff4dc99; }
.note { fill: var(--gold); stroke-width: 1.5; }
