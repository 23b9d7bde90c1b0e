.sign {
  padding: 0.8rem 1rem;
  border-radius: 0.7rem;
  background: var(--paper);
  box-shadow: 0 0 0 2px var(--ink), 0 6px 0 #2a162655;
}

p, h2 { margin: 0; }
h2 { font-size: 1.35rem; line-height: 1.2; }
.hint { min-height: 2lh; margin-top: 0.25rem; line-height: 1.3; }

.wish, .present, .sitting-out { line-height: 1.3; }
.wish strong { color: var(--red); }
.present { font-weight: 700; }
.hint:has(+ .present) { min-height: 0; }
.sitting-out { font-size: 0.85em; }

.room-sign { grid-area: room; }
.troupe-sign { grid-area: troupe; display: grid; gap: 0.4rem; }

.figures { display: flex; justify-content: space-between; align-items: baseline; font-variant-numeric: tabular-nums; }
.figures strong { font: 700 1.2rem var(--font-heading); }
.roster, progress { display: block; width: 100%; }
.roster { max-height: 2rem; }
.gone, .resting { opacity: 0.3; }
.resting { filter: grayscale(1); }
.late strong { color: var(--red); }

.commentary {
  grid-area: 1 / 1 / -1 / -1;
  align-self: stretch;
  display: grid;
  grid-template: subgrid / subgrid;
  text-align: center;
  pointer-events: none;
}

/* Under the troupe there's room only for a warning, so the news goes above it. */
.news { grid-area: 1 / 2 / 3; place-self: start center; }
.remarks { grid-area: commentary; place-self: end center; }

.commentary p {
  padding: 0.45rem 1.1rem;
  border-radius: 1.2rem;
  background: var(--ink);
  color: var(--paper);
  font: 700 1.1rem / 1.25 var(--font-heading);
}

.commentary .urgent { background: var(--red); }

@media (max-aspect-ratio: 5 / 4), (max-height: 30rem) {
  .sign { padding: 0.45rem 0.7rem; font-size: 0.85rem; }
  h2, .figures strong, .commentary p { font-size: 0.95rem; }
  .hint { margin-top: 0; }

  /* A busy day has more to say in the same room. */
  .room-sign:has(.wish), .sitting-out { font-size: 0.75rem; }
  .wish, .wish ~ p, .sitting-out { line-height: 1.15; }
  .room-sign:has(.present) .overline { height: 0; overflow: hidden; }
  .troupe-sign:has(.sitting-out) { gap: 0; }
}

/* In a tall window they're both under it, in smaller type when they share that room. */
@media (max-aspect-ratio: 5 / 4) {
  .commentary { grid-area: commentary; grid-template: none; place-content: end center; }
  .news, .remarks { grid-area: auto; }
  .commentary:has(.news p):has(.urgent) p { margin-top: 0.15rem; padding: 0.2rem 0.7rem; font-size: 0.8rem; }
}

/* A phone on its side has no room under the troupe, and little above it. */
@media (not (max-aspect-ratio: 5 / 4)) and (max-height: 30rem) {
  .news { grid-area: room; place-self: end start; margin-right: 1rem; }
  .remarks { grid-area: 1 / 2; align-self: start; }
  .commentary p { padding: 0.2rem 0.7rem; font-size: 0.8rem; }
}
