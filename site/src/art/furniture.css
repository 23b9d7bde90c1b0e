path, ellipse {
  stroke: var(--ink);
  stroke-width: 1.8;
  stroke-linejoin: round;
}

.cord { stroke-width: 4; }
.glow { fill: #ffe9a038; stroke: none; }
.shade { fill: #f08a4b; }
.pleats { fill: none; stroke: #2a162650; }
.fringe { stroke: var(--gold); stroke-width: 18; stroke-dasharray: 3 2; }
.brass { fill: var(--gold); stroke-width: 1; }
.brass-arms { fill: none; stroke: var(--gold); stroke-width: 5; }
.crystal { fill: #dff6ff; stroke-width: 0.8; }
.ivory { fill: var(--paper); stroke-width: 1; }
.wood { fill: #7d452b; }
.lacquer { fill: #241a2b; stroke: #8d7f99; stroke-width: 1; }
.sharps { stroke-width: 14; stroke-dasharray: 2.5 2.5 2.5 7 2.5 2.5 2.5 2.5 2.5 7; }
.china { fill: #f4f7ff; stroke-width: 3; }
.glaze { fill: none; stroke: #2f5fc0; stroke-width: 8; }
