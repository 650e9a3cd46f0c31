.help { width: min(48rem, 94vw); max-width: none; }
h2 { outline: none; }
strong { color: var(--glow); }

.pages { display: flex; flex-wrap: wrap; gap: 1.2rem 2.5rem; color: #cfc5b4; }
.pages > * { flex: 3 1 19rem; align-content: start; }
.pages > .keys { flex: 1 1 15rem; font-size: 0.88rem; }
