.pairing { display: grid; grid-template-columns: minmax(0, 1fr); gap: 0.8rem; }
.couple { display: grid; grid-template-columns: auto auto minmax(0, 1fr); gap: 0.5rem; align-items: center; }
.plus { color: var(--muted-foreground); font: 2rem var(--font-heading); }
.partners { display: flex; gap: 0.5rem; overflow-x: auto; padding: 4px; }

.suitor, .choice { display: grid; grid-template-columns: minmax(0, 1fr); gap: 0.15rem; align-content: start; justify-items: center; padding: 0.4rem 0.55rem 0.55rem; border-radius: 14px; background: var(--table); }
.suitor, .partners .choice { flex: none; width: 8.2rem; }
.choice:hover:enabled { background: var(--groove); }
.suitor, .choice[aria-pressed=true], .choice[aria-pressed=true]:hover { background: var(--shallows); }
.choice[aria-pressed=true] { box-shadow: 0 0 0 3px var(--primary); }
.choice:disabled { opacity: 0.7; }
.thumb { width: 4.2rem; }
b { max-width: 100%; overflow: hidden; text-overflow: ellipsis; white-space: nowrap; }

h3 { margin: 0; font-size: 1.15rem; }
.litter { display: grid; grid-template-columns: repeat(3, minmax(0, 1fr)); gap: 0.9rem; }
.litter .choice { padding: 0.4rem 1rem 0.8rem; }
.frame { width: min(100%, 27dvh); }
.facts { width: 100%; }
.shares { margin: 0.4rem 0 0; color: var(--muted-foreground); font-size: 0.8rem; text-align: start; }
.missing { margin: 0.2rem 0 0; font-size: 0.8rem; text-align: start; }

@media (max-width: 40rem) {
  .litter { grid-template-columns: minmax(0, 1fr); gap: 0.5rem; }
  .litter .choice { grid-template-columns: 6.5rem minmax(0, 1fr); gap: 0.7rem; align-items: center; padding: 0.3rem 0.7rem; }
  .suitor, .partners .choice { width: 6.6rem; }
}

@media (forced-colors: active) {
  .choice:disabled { opacity: 1; }
}
