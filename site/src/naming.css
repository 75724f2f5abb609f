form { display: flex; flex-flow: row wrap; gap: 0.4rem 0.5rem; align-items: center; max-width: none; }
label { display: flex; flex: 1 1 9rem; gap: 0.6rem; align-items: center; max-width: 20rem; }
input { flex: 1; width: 0; }
p { flex: 1 1 14rem; min-height: 1.4em; margin: 0; color: var(--muted-foreground); }
