.route, .arrow { fill: none; stroke: var(--glow); stroke-linecap: round; stroke-linejoin: round; }
.route { stroke-width: 0.5; stroke-dasharray: 0 1.5; opacity: 0.7; }
.arrow { stroke-width: 0.42; opacity: 0.85; }
