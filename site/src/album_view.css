.about { margin: 0 0 0.8rem; color: var(--muted-foreground); }
.heading { display: grid; grid-template-columns: 3.4rem auto; gap: 0.7rem; align-items: center; justify-content: start; }
.heading div { display: grid; white-space: normal; }
b { font: 700 1.1rem var(--font-heading); }
small { color: var(--muted-foreground); font-weight: 400; }
.actions { display: flex; flex-wrap: wrap; gap: 0.4rem; }
.move { min-width: 8.5rem; }
