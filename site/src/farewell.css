.farewell { width: min(27rem, 100vw - 2rem); margin: auto; border-radius: 18px; background: var(--sheet); }
.question { display: grid; grid-template-columns: 5.5rem minmax(0, 1fr); gap: 1rem; align-items: center; }
h2 { margin: 0; font-size: 1.35rem; }
