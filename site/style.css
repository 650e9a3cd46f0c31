@import "stet/look";

@palette { color: #f2b544; gray: warm }

:root {
  --font-heading: "Iowan Old Style", "Palatino Linotype", Palatino, Georgia, serif;
  --font-size: 1rem;
  --radius: 10px;
  --background: light-dark(#fff, #0b0a0e);
  --glow: #ffd27a;
  --leaf: #a8e09a;
  --alarm: #ff9488;
  --hint: #8fd3ff;
}

h1, h2 { margin: 0; }
dialog h2 { font: 500 1.6rem var(--font-heading); color: #fbeed3; }
