.tools { margin-bottom: 0.8rem; }
.pages { display: grid; grid-template-columns: minmax(0, 1fr); gap: 1.2em; padding: clamp(0.4rem, 2vw, 1.2rem); border: 1px solid var(--groove); background: white; color: #1d1a15; }
