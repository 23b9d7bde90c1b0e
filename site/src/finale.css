h1:focus { outline: none; }
.tally { font-size: 1.1rem; }

blockquote {
  margin: 0;
  padding: 1rem 0;
  border: solid var(--ink);
  border-width: 1px 0;
  color: inherit;
  font: italic 1.25rem / 1.35 var(--font-heading);
}

.stars, .demands { display: grid; grid-template-columns: repeat(3, 1fr); gap: 0.75rem; margin: 0; padding: 0; }
li { display: grid; justify-items: center; align-content: start; gap: 0.3rem; margin: 0; color: #6f5d63; line-height: 1.2; }
li :global(svg) { width: 2.8rem; height: 2.8rem; stroke-width: 1.1; }
li.earned { color: inherit; font-weight: 700; }
.earned :global(svg) { fill: var(--gold); }

.outcome strong { display: block; font: 700 1.1rem var(--font-heading); }
.lost, .sitting-out { color: #6f5d63; }
.choices { display: flex; flex-wrap: wrap; justify-content: center; gap: 0.6rem; }
.choices [aria-disabled="true"] { opacity: 0.4; box-shadow: none; cursor: default; }
