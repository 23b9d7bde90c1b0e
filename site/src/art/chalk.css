.backing, .chalk { fill: none; stroke-linejoin: round; }
.backing { stroke: #2a162680; stroke-width: 7; }
.chalk { fill: #fff4dc1f; stroke: white; stroke-width: 3.5; stroke-dasharray: 11 7; }
.blocked { fill: #e0261c70; stroke: white; stroke-width: 2; stroke-linejoin: round; }
.fits .chalk { fill: #9dffb424; stroke: #9dffb4; stroke-dasharray: none; }
.fits .blocked { fill: #2a162640; stroke: #9dffb4; }

/* It waits for the last doorway to fade, so that the two aren't confused. */
.guide { animation: appear 600ms ease-in; }

@keyframes appear {
  0%, 40% { opacity: 0; }
}

.misfit circle { fill: #e0261c; stroke: white; stroke-width: 2; }
.misfit path { stroke: white; stroke-width: 3; stroke-linecap: round; }

.dial { fill: var(--ink); }
.time-left { fill: none; stroke: var(--gold); stroke-width: 5; }

.scale rect { fill: var(--ink); }
.scale.overloaded rect { fill: #c81e15; }
.scale text { fill: var(--paper); font-size: 14px; font-weight: 700; text-anchor: middle; }
.scale tspan { font-size: 9px; font-weight: 400; }
