path, circle, ellipse, rect {
  stroke: var(--ink);
  stroke-width: 1.6;
  stroke-linecap: round;
  stroke-linejoin: round;
}

.leotard { fill: var(--suit); }
.stripes { stroke: var(--paper); stroke-width: 3.5; stroke-linecap: butt; }
.belt { stroke: var(--gold); stroke-width: 4; stroke-linecap: butt; }
.leg, .leg-edge, .arm, .arm-edge, .line { fill: none; }
.leg-edge { stroke-width: 11; }
.leg { stroke: var(--paper); stroke-width: 8; }
.arm-edge { stroke-width: 9.5; }
.arm { stroke: var(--skin); stroke-width: 6.5; }
.slipper { fill: var(--suit); }
.head { fill: var(--skin); }
.hair { fill: var(--hair); stroke-width: 1.1; }
.cheeks { stroke: #e5484d55; stroke-width: 5.5; }
.eyes { stroke-width: 3; }
.whites { stroke: white; stroke-width: 8; }
.mouth { fill: var(--ink); stroke: none; }
.teeth { fill: white; stroke-width: 1.2; }
.sweat { fill: #aee4ff; stroke-width: 1; }

.straining .head { fill: color-mix(in srgb, var(--skin), #f2301f 50%); }

@media (prefers-reduced-motion: no-preference) {
  .straining { animation: tremble 90ms linear infinite alternate; }
}

@keyframes tremble {
  from { transform: translateX(-1.8px) rotate(-1deg); }
  to { transform: translateX(1.8px) rotate(1deg); }
}
