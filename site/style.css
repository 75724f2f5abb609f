@import "stet/look";

@palette { color: #1f7268; gray: warm }

:root {
  --radius: 10px;
  --font-heading: "Iowan Old Style", "Palatino Linotype", Palatino, Georgia, serif;
  --table: #f5eddc;
  --sheet: #fffdf7;
  --shallows: #dcefea;
  --popover: var(--sheet);
  --card: var(--sheet);
  --groove: #ece4d3;
  --lifted: 0 1px 2px rgb(70 50 20 / 0.14), 0 6px 16px -6px rgb(70 50 20 / 0.22);
}

html, body { background: var(--table); }
h1, h2, h3 { font-family: var(--font-heading); }

.sheet { padding: 1rem; border-radius: 16px; background: var(--sheet); box-shadow: var(--lifted); }

@media (prefers-reduced-motion: reduce) {
  * { animation: none !important; }
}
