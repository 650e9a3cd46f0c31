.stage {
  grid-area: stage;
  align-self: center;
  position: relative;
  aspect-ratio: 176 / 116;
  overflow: clip;
  isolation: isolate;
  border-radius: 14px;
  background: #0d0e13;
  user-select: none;
  touch-action: pinch-zoom;
  outline: none;
}

.layers { position: absolute; inset: 0; }
.layers > svg { position: absolute; inset: 0; width: 100%; height: 100%; will-change: transform; }

/* The masonry fades into the dark of the page. */
.stage::after {
  content: "";
  position: absolute;
  inset: 0;
  box-shadow: inset 0 0 1.6vmin 0.4vmin var(--background);
  pointer-events: none;
}

.overlay { pointer-events: none; }

.morsel { transition: filter 0.4s, scale 0.25s; }
.stranded .morsel { filter: saturate(0.2) brightness(0.66); }
.eaten .morsel { scale: 0; }

.ring { fill: none; stroke: var(--glow); stroke-width: 0.4; opacity: 0; }
.ring.missed { stroke: var(--alarm); opacity: 1; }

@media (prefers-reduced-motion: no-preference) {
  .eaten .ring { animation: burst 0.7s ease-out; }
}

@keyframes burst {
  from { opacity: 1; }
  to { scale: 2.6; }
}

/* On a tall screen the cellar stands on end, and leaves room for the controls below it. */
@media (orientation: portrait) {
  .stage {
    --upright: -90deg;
    justify-self: center;
    width: min(100%, max(19rem, (100svh - 23rem) * 116 / 176));
    aspect-ratio: 116 / 176;
  }

  .layers {
    inset: 50% auto auto 50%;
    width: calc(100% * 176 / 116);
    aspect-ratio: 176 / 116;
    translate: -50% -50%;
    rotate: 90deg;
  }
}
