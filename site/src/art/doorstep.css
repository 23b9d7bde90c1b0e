.paint, .glass, .panel, .brass, .stone, .step, .bush { stroke: var(--ink); stroke-width: 3; stroke-linejoin: round; }
.paint { fill: #22756f; }
.panel { fill: #1a5d5b; }
.glass { fill: #cdebf0; stroke: var(--paper); stroke-width: 8; }
.brass { fill: var(--gold); }
.stone { fill: #e9d9bd; }
.step { fill: #9b8a92; }
.bush { fill: #3b7a4a; }
.brick { fill: #7d3a3c; }
.mortar { stroke: #5a2a34; stroke-width: 3; }
.pavement { fill: #4a3c58; }
.spill { fill: #ffdf8a40; }
.hall { fill: #f5b758; }
.ray { fill: #ffd98a; }
.number { fill: var(--ink); font: 700 40px var(--font-heading); text-anchor: middle; }

.doorstep .leaf { transform: scaleX(0.06); }

@media (prefers-reduced-motion: no-preference) {
  .doorstep .leaf { animation: open 1100ms 250ms ease-in-out backwards; }
}

@keyframes open {
  from { transform: none; }
}
