.stage {
  grid-area: stage;
  align-self: center;
  position: relative;
  aspect-ratio: 176 / 116;
  overflow: hidden;
  isolation: isolate;
  border-radius: 14px;
  background: #0d0e13;
  user-select: none;
  touch-action: pinch-zoom;
  outline: none;
}

.stage > svg { position: absolute; inset: 0; width: 100%; height: 100%; will-change: transform; }

/* The masonry fades into the dark of the page. */
.stage::after {
  content: "";
  position: absolute;
  inset: 0;
  box-shadow: inset 0 0 1.6vmin 0.4vmin var(--background);
  pointer-events: none;
}

.overlay { pointer-events: none; }

.crumb { transition: filter 0.4s, opacity 0.3s; }
.crumb.stranded { filter: saturate(0.2) brightness(0.66); }
