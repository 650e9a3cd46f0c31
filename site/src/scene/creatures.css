path { stroke-linecap: round; stroke-linejoin: round; }

.shell { fill: #e8a558; stroke: #3d200c; stroke-width: 0.3; }
.bands { fill: none; stroke: #8c4f1d; stroke-width: 0.4; }
.eyes { stroke: #160c05; stroke-width: 0.7; }
.legs path { fill: none; stroke: #f0c388; stroke-width: 0.32; }
.legs .thigh { fill: #cf8a42; stroke: #3d200c; stroke-width: 0.2; }
.feeler { fill: none; stroke: #ffe9c2; stroke-width: 0.26; }
.touch { fill: #fff; stroke: #ffe9a866; stroke-width: 1.4; }

.silk { fill: none; stroke: #d5d9f2b0; stroke-width: 0.2; }
.spider { fill: #2a1530; stroke: #d78ad0; stroke-width: 0.3; }
.spider path { fill: none; }
.stare { stroke: #ff6b6b; stroke-width: 0.5; }

.bread { fill: var(--bread, #f8e2a8); stroke: #b9772c; stroke-width: 0.5; }
.holes { stroke: #c9984c; stroke-width: 0.7; }
.numeral { font: 800 4.2px var(--font-sans); fill: #3a2008; text-anchor: middle; rotate: var(--upright, 0deg); }

@media (prefers-reduced-motion: no-preference) {
  .free { transform-origin: 3.9px 0; animation: sway 1.3s ease-in-out infinite alternate; }
  .walking .legs { animation: sway 0.09s linear infinite alternate; }
  .walking .offbeat { animation-direction: alternate-reverse; }
}

@keyframes sway {
  from { rotate: -9deg; }
  to { rotate: 9deg; }
}
