.pad {
  display: grid;
  grid-template-columns: repeat(3, minmax(0, 1fr));
  align-self: end;
  gap: 0.5rem 0.35rem;
  width: 100%;
  max-width: 15.5rem;
}

.shape { grid-area: shape; }
.feet { grid-area: feet; justify-self: end; }

button {
  display: grid;
  place-content: center;
  justify-items: center;
  gap: 0.15rem;
  height: min(3.7rem, 14vh);
  padding: 0;
  border-radius: 0.6rem;
  background: var(--paper);
  box-shadow: 0 0 0 2px var(--ink), 0 5px 0 1px var(--ink);
  color: var(--ink);
  font-size: clamp(0.68rem, 1.1vw, 0.78rem);
  line-height: 1;
  text-align: center;
  touch-action: none;
  user-select: none;
  -webkit-user-select: none;
}

button:first-child { grid-column: 2; }
button:nth-last-child(3) { grid-column: 1; }
button.down { background: var(--gold); box-shadow: 0 0 0 2px var(--ink); translate: 0 4px; }

.key { font-size: 1.3rem; }
.symbol { display: none; font-size: 1.2rem; }

@media (pointer: coarse) {
  .key { display: none; }
  .symbol { display: block; }
}

/* On a phone that's on its side, this keeps "Take back" off a scale at the left wall. */
@media (max-height: 30rem) {
  .shape { padding-right: 1px; }
}
