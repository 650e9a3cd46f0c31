.picker { width: min(62rem, 94vw); max-width: none; }
header { display: flex; align-items: center; justify-content: space-between; }

nav { display: grid; grid-template-columns: repeat(auto-fill, minmax(min(10.5rem, 40%), 1fr)); gap: 0.6rem; }

a {
  position: relative;
  padding: 0.5rem;
  border: 1px solid transparent;
  border-radius: var(--radius);
  background: var(--background);
  color: #cfc5b4;
  text-decoration: none;
}
a:hover { border-color: #6a6054; }
a[aria-current] { border-color: var(--glow); }

.map { display: block; width: 100%; }
.map path { stroke: #75665a; stroke-width: 1.8; stroke-linecap: round; }
.floor { fill: #171a22; }
circle { fill: #f8e2a8; }
.lair { fill: #d78ad0; }
.name { display: block; padding: 0.15rem 0.3rem 0; font-size: 0.78rem; line-height: 1.25; }

.solved .floor { fill: #3a2b12; }
.solved .map path { stroke: var(--glow); }
.tick {
  position: absolute;
  inset: 0.3rem 0.3rem auto auto;
  display: flex;
  padding: 0.2rem;
  border-radius: 50%;
  background: var(--glow);
  color: #2a1a05;
}
