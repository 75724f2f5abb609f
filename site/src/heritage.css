.parents { display: grid; grid-auto-flow: column; grid-auto-columns: minmax(0, 1fr); gap: 0.5rem; }
.parent { display: grid; grid-template-columns: 3.2rem minmax(0, 1fr); gap: 0.5rem; align-items: center; padding: 0.15rem 0.5rem; border-radius: 12px; background: var(--table); text-align: start; }
.parents button:hover { background: var(--groove); }
.parents p { margin: 0; padding: 0.8rem; border-radius: 12px; background: var(--table); }

h3 { margin: 0 0 0.3rem; font-size: 1.05rem; }
ul, ol { display: grid; gap: 0.1rem; margin: 0; padding: 0; list-style: none; }
li { margin: 0; }
small { color: var(--muted-foreground); font-size: 0.8rem; }
.ancestors li { display: flex; flex-wrap: wrap; gap: 0 0.45rem; align-items: center; }
.ancestors button { max-width: 100%; overflow-wrap: anywhere; white-space: normal; text-align: start; }
.ancestors i { width: 1.4rem; height: 0.35rem; border-radius: 1rem; }

.steps button { display: grid; grid-template-columns: auto 1fr auto; gap: 0.6rem; align-items: center; width: 100%; padding: 0.2rem 0.5rem; border-radius: 8px; text-align: start; line-height: 1.25; }
.steps button:hover { background: var(--table); }
.steps button[aria-current] { background: var(--shallows); }
.count { display: grid; place-items: center; width: 1.65rem; height: 1.65rem; border: 4px solid; border-radius: 50%; background: white; font-size: 0.75rem; font-weight: 700; }
.source { max-width: 11rem; text-align: end; }
.what { display: grid; }
.skipped .count { border-style: dotted; border-width: 3px; }
.skipped .instruction { color: var(--muted-foreground); text-decoration: line-through; }
em { color: #a23b2a; font-size: 0.8rem; }

/* The inks are made for white paper, so they keep a rim of it in a dark theme. */
@media (forced-colors: active) {
  .ancestors i, .count { forced-color-adjust: none; color: black; box-shadow: 0 0 0 2px white; }
}
