section { padding-block: 0.8rem; }
header { display: flex; align-items: baseline; justify-content: space-between; margin-bottom: 0.5rem; }
h2 { margin: 0; font-size: 1.15rem; }
small { color: var(--muted-foreground); font-size: 0.75rem; }

ul { display: grid; grid-template-columns: 1.12fr 1fr; gap: 0.55rem 0.2rem; margin: 0; padding: 0; list-style: none; }
li { display: grid; grid-template-columns: auto minmax(0, 1fr); gap: 0 0.2rem; align-content: start; align-items: center; margin: 0; line-height: 1.25; }
li :global(svg) { grid-row: span 2; width: 1.5rem; height: 1.5rem; color: #cabfa8; }
b { font-size: 0.85rem; font-weight: 600; }
.won :global(svg) { color: #b4452f; fill: #f6c65b; }

@media (forced-colors: active) {
  li:not(.won) :global(svg) { color: CanvasText; }
}
