svg { position: absolute; inset: 0; width: 100%; height: 100%; pointer-events: none; }
polyline { fill: none; stroke-linecap: round; stroke-linejoin: round; }

.spill { mix-blend-mode: color-dodge; filter: blur(2.4vmin); transition: background-color 1.4s; }
.spill polyline { stroke: #b58f40; stroke-width: 11; }
.spill circle { fill: #c4a55e; }
.spill.won { background-color: #5e4820; }

.haze { stroke: #ffb84a3d; }
.thread { stroke: #ffe7ad; stroke-width: 0.5; }
.tail { stroke: #fffaea; stroke-width: 0.9; }
.mote { fill: #fff1c4; opacity: 0; }

@media (prefers-reduced-motion: no-preference) {
  .mote { animation: rise 2s ease-out 2; }
}

@keyframes rise {
  20% { opacity: 1; }
  to { translate: 1px -9px; }
}
