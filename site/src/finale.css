/* Only the story scrolls, so that the verdict and the buttons stay in sight under it. */
.poster { grid-template: minmax(4rem, auto) / 100%; }

/* Its lower edge has a shadow while there's more to read, which the end of the story covers. */
.story {
  display: grid;
  gap: inherit;
  padding-bottom: 2px; /* Scrolling can stop a pixel short. */
  overflow-y: auto;
  background:
    linear-gradient(var(--paper) 0 0) bottom / 100% 1rem no-repeat local,
    linear-gradient(transparent, #2a162659) bottom / 100% 0.9rem no-repeat;
}

h1:focus { outline: none; }
.tally { font-size: 1.1rem; }

blockquote {
  margin: 0;
  padding: 1rem 0;
  border: solid var(--ink);
  border-width: 1px 0;
  color: inherit;
  font: italic 1.25rem / 1.35 var(--font-heading);
}

.stars, .demands { display: grid; grid-template-columns: repeat(3, 1fr); gap: 0.75rem; margin: 0; padding: 0; }
li { display: grid; justify-items: center; align-content: start; gap: 0.3rem; margin: 0; color: var(--faded-ink); line-height: 1.2; }
li :global(svg) { width: 2.8rem; height: 2.8rem; stroke-width: 1.1; }
li.earned { color: inherit; font-weight: 700; }
.earned :global(svg) { fill: var(--gold); }

.outcome strong { display: block; font: 700 1.1rem var(--font-heading); }
.lost, .sitting-out { color: var(--faded-ink); }
.choices { display: flex; flex-wrap: wrap; justify-content: center; gap: 0.6rem; }
.choices [aria-disabled="true"] { opacity: 0.4; box-shadow: none; cursor: default; }

/* On a phone, the buttons share one row, and smaller type leaves room to read the story. */
@media (max-width: 26rem), (max-height: 30rem) {
  .poster { padding: 0.6rem 0.7rem 0.8rem; }
  blockquote { padding: 0.5rem 0; font-size: 1rem; }
  li :global(svg) { width: 2rem; height: 2rem; }
  .outcome { line-height: 1.25; }
  .outcome strong { font-size: 0.95rem; }
  .choices { flex-wrap: nowrap; gap: 0.35rem; }
  .choices button { flex: 0 1 auto; min-width: min-content; min-height: 2.5rem; padding: 0.4rem; font-size: 0.8rem; line-height: 1.15; white-space: normal; }
}
