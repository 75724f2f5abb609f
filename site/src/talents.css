.talents { display: grid; gap: 0.55rem; width: 100%; text-align: start; }
.talent { display: grid; grid-template-columns: 2.9rem 1fr 1.7rem; gap: 0.15rem 0.3rem; align-items: baseline; }
small { color: var(--muted-foreground); font-size: 0.78rem; }
.score { grid-area: 1 / 3; font-weight: 700; text-align: end; font-variant-numeric: tabular-nums; }
.bar { grid-area: 2 / 1 / 3 / 4; --glide: 0.3s; }
.hop { --fill: #4fa35f; }
.float { --fill: #35a3b0; }
.catch { --fill: #e2705f; }

.brief { gap: 0.1rem; font-size: 0.8rem; }
.brief .talent { grid-template-columns: 2.4rem 1fr 1.5rem; align-items: center; }
.brief b { font-weight: 400; }
.brief .bar { grid-area: 1 / 2; }
