article { display: grid; gap: 0.85rem; }
header { display: grid; grid-template-columns: 6.5rem minmax(0, 1fr); gap: 0.9rem; align-items: center; }
.frame { border-radius: 12px; background: var(--shallows); }
h2 { margin: 0 0 0.15rem; font-size: 1.6rem; }
p { margin: 0; }
.folds { color: var(--muted-foreground); font-size: 0.8rem; }

.needs { display: grid; grid-template-columns: 1fr auto; gap: 0.5rem 0.9rem; align-items: center; padding-top: 0.85rem; border-top: 1px dashed var(--border); }
.need { display: grid; grid-template-columns: 1fr auto; gap: 0.15rem; }
.need span { color: var(--muted-foreground); }
.gauge { position: relative; grid-column: 1 / -1; height: 0.45rem; border-radius: 1rem; background: var(--groove); }
.gauge i { display: block; height: 100%; border-radius: inherit; background: #e0a33c; transition: width 0.25s; }
.gauge i.water { background: #4f9be0; }
.gauge u { position: absolute; top: -2px; bottom: -2px; border-left: 2px solid #8d7f68; }

.actions { display: grid; grid-auto-flow: column; grid-auto-columns: 1fr; gap: 0.5rem; }
.obstacle { margin-top: -0.4rem; color: var(--muted-foreground); font-size: 0.8rem; text-align: center; }
.press { margin-top: 0.2rem; font-size: 0.8rem; }

@media (forced-colors: active) {
  .gauge { forced-color-adjust: none; background: Canvas; outline: 1px solid CanvasText; }
  .gauge i, .gauge i.water { background: Highlight; }
  .gauge u { top: -4px; bottom: -4px; border-color: CanvasText; }
}
