.stone { fill: currentColor; stroke: currentColor; stroke-width: 0.55; stroke-linejoin: round; }

.floor .shade-0 { color: #171a22; }
.floor .shade-1 { color: #1a1d25; }
.floor .shade-2 { color: #1d1f26; }

.masonry .shade-0 { color: #2c2426; }
.masonry .shade-1 { color: #352a29; }
.masonry .shade-2 { color: #252126; }

.mortar { fill: #120f12; fill-rule: evenodd; }
.wall-shadow { fill: none; stroke: #0000002e; }
.wall-face { fill: none; stroke: #75665a; stroke-width: 0.9; stroke-linejoin: round; }

.arch { fill: #c9742b; stroke: #8d7c69; stroke-width: 1; }
.hearth { fill: #ffd98c; }
