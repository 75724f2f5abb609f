.unfolding { display: grid; grid-template-columns: minmax(0, 1.12fr) minmax(0, 1fr); gap: 1.4rem; align-items: start; }
.player, .record { display: grid; grid-template-columns: minmax(0, 1fr); gap: 0.7rem; }
.player { position: sticky; top: 0; }

.table { overflow: hidden; border-radius: 14px; background: var(--shallows); }
svg { display: block; width: 100%; max-height: max(14rem, 100dvh - 15rem); }
.skipped-line { stroke: #a23b2a; stroke-width: 0.2; stroke-dasharray: 0.7 0.5; }
.caption { margin: 0; padding: 0 0.75rem 0.7rem; font: italic 1.1rem var(--font-heading); text-align: center; }

.controls { display: grid; grid-template-columns: 7.2rem auto minmax(0, 1fr) auto; gap: 0.5rem; align-items: center; }
.controls input { width: 100%; }
.key { display: grid; grid-template-columns: minmax(0, 12.5rem) minmax(0, 1fr); gap: 1rem; align-items: center; }

@media (max-width: 48rem) {
  .unfolding { grid-template-columns: minmax(0, 1fr); }
  .player { position: static; }
  .key { grid-template-columns: repeat(2, minmax(0, 1fr)); }
}

@media (forced-colors: active) {
  .skipped-line { stroke: CanvasText; }
}
