.twig, .peg { outline: none; cursor: pointer; }

.bark, .wood, .draft, .hint { fill: none; stroke-linecap: round; stroke-linejoin: round; }
.bark { stroke: #1c1a0a; stroke-width: 1.8; }
.wood { stroke: #a9a85c; stroke-width: 1.1; }
.leaf { fill: #7fc468; stroke: #1c1a0a; stroke-width: 0.2; }
.twig:is(.pointed, :focus-visible) .wood { stroke: var(--alarm); }

.head { fill: #d8cdb8; stroke: #17120d; stroke-width: 0.45; transition: scale 0.15s; }
.halo { fill: transparent; stroke-width: 0.4; }
.unusable { opacity: 0.4; }
.pointed .head { scale: 1.5; }
.target .halo { fill: #a8e09a30; stroke: var(--leaf); }
.target .head, [aria-pressed="true"] .head { fill: var(--leaf); }
[aria-pressed="true"] .head { scale: 1.7; }
.peg:focus-visible .halo { stroke: #fff; stroke-width: 0.7; }

.hint { stroke: var(--hint); stroke-width: 1.4; filter: drop-shadow(0 0 0.5px #000); }
.wanted { stroke-dasharray: 2 2.4; }
.crossed { stroke: var(--alarm); }

.reach, .draft, .hint { pointer-events: none; }
.reach { fill: #a8e09a0a; stroke: #a8e09a55; stroke-width: 0.25; stroke-dasharray: 1 1; }
.draft { stroke: #d8cdb8; stroke-width: 0.7; stroke-dasharray: 1.2 1.6; }
.draft.allowed { stroke: var(--leaf); stroke-width: 1.2; stroke-dasharray: none; }
.draft.refused { stroke: var(--alarm); }
