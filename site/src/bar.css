.bar { position: relative; height: 0.45rem; border-radius: 1rem; background: var(--groove); }
i { display: block; height: 100%; border-radius: inherit; background: var(--fill); transition: width var(--glide); }
u { position: absolute; top: -2px; bottom: -2px; border-left: 2px solid #8d7f68; }

@media (forced-colors: active) {
  .bar { forced-color-adjust: none; background: Canvas; outline: 1px solid CanvasText; }
  i { background: Highlight; }
  u { top: -4px; bottom: -4px; border-color: CanvasText; }
}
