.panel { width: min(66rem, 100vw - 1rem); max-width: none; max-height: calc(100dvh - 1.5rem); margin: auto; padding: 1rem 1.4rem 1.4rem; border-radius: 18px; background: var(--sheet); gap: 0; }
.title { display: flex; gap: 1rem; align-items: center; justify-content: space-between; margin-bottom: 0.7rem; }
h2 { margin: 0; font-size: 1.55rem; }

@media (max-width: 40rem) {
  .panel { padding: 0.75rem; }
}
