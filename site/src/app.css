/* The page is as wide as it can be while the whole cellar still fits the window's height. */
.page {
  display: grid;
  gap: 0.9rem;
  align-content: center;
  min-height: 100dvh;
  max-width: max(58rem, (100dvh - 6rem) * 176 / 116 + 24rem);
  margin-inline: auto;
  padding: 0.9rem 1.5rem;
}

header { display: flex; align-items: center; gap: 0.3rem; }
h1 { margin-inline-end: auto; font-size: 1.5rem; font-weight: 500; color: var(--glow); }
h1 em { font-size: 0.8em; color: #bdb3a4; }

main {
  display: grid;
  grid-template: "stage intro" auto "stage controls" 1fr / minmax(0, 1fr) 19.5rem;
  gap: 1rem 1.5rem;
}
