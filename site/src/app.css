/* The pond is as large as it can be with the row of residents still in the window. */
.page {
  --side: 21.5rem;
  max-width: calc(max(40rem, (100dvh - 15.7rem) * 1.5) + var(--side) + 3.75rem);
  margin-inline: auto;
  padding: 0.9rem 1.25rem 1rem;
  background: none;
}

header { display: flex; flex-wrap: wrap; gap: 0.5rem 1rem; align-items: center; justify-content: space-between; margin-bottom: 0.9rem; }
header button { background: var(--sheet); box-shadow: var(--lifted); }
header button:hover { background: white; }
hgroup { display: flex; flex-wrap: wrap; gap: 0 0.9rem; align-items: baseline; }
h1 { font-size: 1.9rem; }
hgroup p { margin: 0; color: var(--muted-foreground); font: italic 1rem var(--font-heading); }

main { display: grid; grid-template-columns: minmax(0, 1fr) var(--side); gap: 1.25rem; align-items: start; }
main > * { display: grid; grid-template-columns: minmax(0, 1fr); gap: 0.75rem; }
.hint { margin: 0; color: var(--muted-foreground); font-size: 0.85rem; }

@media (max-width: 56rem) {
  .page { padding-inline: 0.75rem; }
  h1 { font-size: 1.6rem; }
  header button { padding-inline: 0.55rem; }
  .row { --gap: 0.35rem; }
  main { grid-template-columns: minmax(0, 1fr); gap: 0.75rem; }
}
