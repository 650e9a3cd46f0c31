/* The page is as wide as it can be while the whole cellar still fits the window's height. */
.page {
  display: grid;
  gap: 0.9rem;
  align-content: center;
  min-height: 100dvh;
  max-width: max(58rem, (100dvh - 6rem) * 176 / 116 + 24rem);
  margin-inline: auto;
  padding: 0.9rem 1.5rem;
}

header { display: flex; align-items: center; gap: 0.3rem; }
h1 { margin-inline-end: auto; font-size: 1.5rem; font-weight: 500; color: var(--glow); }
h1 em { font-size: 0.8em; color: #bdb3a4; }

main {
  display: grid;
  grid-template: "stage intro" auto "stage controls" 1fr / minmax(0, 1fr) 19.5rem;
  gap: 1rem 1.5rem;
}

@media (orientation: landscape) and (max-height: 36rem) {
  .page { max-width: calc((100dvh - 3.6rem) * 176 / 116 + 24rem); gap: 0.2rem; padding-block: 0.3rem; }
  main { grid-template-areas: "stage controls" "intro intro"; }
}

/* There's no room for the controls beside the cellar, so they go below it. */
@media (orientation: portrait), (max-width: 41rem) {
  .page {
    max-width: max(20rem, (100dvh - 3.6rem) * 176 / 116 + 1.5rem);
    gap: 0.2rem;
    align-content: start;
    padding: 0.4rem 0.75rem;
  }
  header { gap: 0; }
  h1 { font-size: 1.2rem; }
  .label { display: none; }
  main { grid-template: "stage" "controls" "intro" / minmax(0, 1fr); gap: 0.4rem; }
}

@media (orientation: portrait) {
  .page { max-width: 40rem; }
  main { grid-template-areas: "intro" "stage" "controls"; }
}
