.shadow { fill: #1d101c40; }

@media (prefers-reduced-motion: no-preference) {
  .rider { transition: transform 240ms cubic-bezier(0.3, 1.35, 0.6, 1); }
}
