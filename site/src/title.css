dl { display: grid; grid-template-columns: repeat(3, 1fr); gap: 0.6rem; margin: 0; padding: 0.8rem 0; border: solid var(--ink); border-width: 1px 0; }
dl div { display: block; }
dt { color: var(--red); font: 700 1.1rem var(--font-heading); }
dd { margin: 0; line-height: 1.25; }

h2 { margin: 0; font-size: 1.3rem; }
.visitors { display: grid; gap: 0.7rem; }

.ticket {
  display: grid;
  grid-template-columns: auto 1fr auto;
  align-items: center;
  gap: 0.7rem;
  padding: 0.45rem 0.7rem 0.45rem 0.45rem;
  border: 2px solid var(--ink);
  border-radius: 0.7rem;
  background: white;
  box-shadow: 0 3px 0 var(--ink);
  color: inherit;
  line-height: 1.25;
  text-align: start;
}

.ticket:hover, .ticket:focus-visible { background: var(--pale-gold); }
.ticket strong { display: block; font: 700 1.05rem var(--font-heading); }
.portrait { width: 3.4rem; height: 3.4rem; border-radius: 50%; background: #f7d488; }
.record { display: block; color: var(--faded-ink); }
.rating { display: flex; color: #9c8b8f; }
.won { color: var(--ink); }
.won :global(svg) { fill: var(--gold); }

.busy-day { display: grid; gap: 0.4rem; max-width: none; margin: 0; padding-top: 0.7rem; border-top: 1px solid var(--ink); }
.busy-day small { display: block; color: var(--faded-ink); }
.day-record { font-weight: 700; }
.choices { display: flex; justify-content: center; align-items: center; gap: 0.6rem; }
.choices label { display: flex; align-items: center; gap: 0.5rem; font: 700 1.05rem var(--font-heading); }
.choices input { width: 5rem; height: 2.6rem; border: 2px solid var(--ink); border-radius: 0.6rem; background: white; font: inherit; text-align: center; }
#refusal { color: var(--red); font-weight: 700; }

.chime {
  fill: var(--gold);
  stroke: var(--ink);
  stroke-width: 12;
  stroke-linejoin: round;
  paint-order: stroke;
  font: italic 700 76px var(--font-heading);
  text-anchor: middle;
}

@media (prefers-reduced-motion: no-preference) {
  .wobble { animation: wobble 1.7s ease-in-out infinite alternate; }
  .chime { animation: ring 3.4s ease-out infinite; }
  .dong { animation-delay: 0.45s; }
}

@keyframes wobble {
  from { transform: skewX(-2deg); }
  to { transform: skewX(2deg); }
}

@keyframes ring {
  5% { transform: scale(1.25); }
  22% { transform: none; }
}
