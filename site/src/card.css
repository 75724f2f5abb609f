article { display: grid; gap: 0.85rem; }
header { display: grid; grid-template-columns: 6.5rem minmax(0, 1fr); gap: 0.9rem; align-items: center; }
.frame { border-radius: 12px; background: var(--shallows); }
h2 { margin: 0 0 0.15rem; font-size: 1.6rem; }
p { margin: 0; }
.folds { color: var(--muted-foreground); font-size: 0.8rem; }

.needs { display: grid; grid-template-columns: 1fr auto; gap: 0.5rem 0.9rem; align-items: center; padding-top: 0.85rem; border-top: 1px dashed var(--border); }
.need { display: grid; grid-template-columns: 1fr auto; gap: 0.15rem; }
.need span { color: var(--muted-foreground); }
.gauge { grid-column: 1 / -1; --fill: #e0a33c; --glide: 0.25s; }
.gauge.water { --fill: #4f9be0; }

.actions { display: grid; grid-auto-flow: column; grid-auto-columns: 1fr; gap: 0.5rem; }
.obstacle { margin-top: -0.4rem; color: var(--muted-foreground); font-size: 0.8rem; text-align: center; }
.press { margin-top: 0.2rem; font-size: 0.8rem; }
