.intro { grid-area: intro; display: grid; gap: 0.4rem; align-content: start; }
h2 { font: 500 2rem / 1.1 var(--font-heading); color: #fbeed3; }
.advice { color: #bdb3a4; line-height: 1.5; }

.caption {
  font-size: 0.72rem;
  font-weight: 600;
  letter-spacing: 0.09em;
  text-transform: uppercase;
  color: #a89c88;
}
.ordered { margin-inline-start: 0.8rem; color: var(--glow); }

.controls { grid-area: controls; display: grid; gap: 0.9rem; align-content: end; }

.trays { display: grid; gap: 0.8rem; }
.tray { display: flex; flex-wrap: wrap; gap: 0.25rem; align-content: start; }
.tray .caption { width: 100%; }
.tray svg { height: 2.1rem; }
.spare { aspect-ratio: 9 / 14; transition: opacity 0.3s; }
.spare.used { opacity: 0.18; }
.plate { aspect-ratio: 1; }
.plate circle { fill: none; stroke: #6a6054; stroke-width: 0.25; stroke-dasharray: 0.68; }
.misplaced { --bread: var(--alarm); }

/* It always has room for its longest words, so that nothing moves when they change. */
.report {
  position: relative;
  display: grid;
  gap: 0.15rem;
  align-content: safe center;
  height: 7.9rem;
  overflow-y: auto;
  padding: 0.6rem 0.9rem;
  border-radius: var(--radius);
  background: #17151b;
  line-height: 1.35;
}
.report strong { font-weight: 600; text-wrap: balance; }
.report span { font-size: 0.88rem; color: #bdb3a4; }
.won { background: #33260f; }
.won strong { color: var(--glow); }
.lost strong { color: var(--alarm); }

.primary { min-height: 3rem; font-size: 1.05rem; font-weight: 600; }

.buttons { display: grid; gap: 0.6rem; }
.tools { display: grid; grid-template-columns: repeat(4, 1fr); }
.tools button { flex-direction: column; gap: 0.15rem; height: auto; padding: 0.35rem 0.5rem; font-size: 0.75rem; }
.tools :global(svg) { width: 1.15rem; height: 1.15rem; }

@media (orientation: portrait), (max-height: 36rem) {
  .intro { gap: 0.1rem; }
  h2 { font-size: 1.35rem; }
  .advice { font-size: 0.82rem; line-height: 1.3; }
  .caption { font-size: 0.64rem; }

  .controls { gap: 0.4rem; }
  .trays { grid-template-columns: 2fr 3fr; gap: 0; }
  .tray { gap: 0.1rem; }
  .tray svg { height: 1.35rem; }
  .report { height: 5.2rem; gap: 0; padding: 0.3rem 0.6rem; font-size: 0.9rem; }
  .report span { font-size: 0.78rem; }
}

@media (orientation: portrait) {
  .buttons { grid-template-columns: min(11.2rem, 55%) minmax(0, 1fr); }
  .buttons button { padding-inline: 0; }
  .primary { font-size: 0.95rem; }
}
