.tools { margin-bottom: 0.8rem; }
/* It's a picture of a printed page, so it's dark on white in any theme. */
.pages { forced-color-adjust: none; display: grid; grid-template-columns: minmax(0, 1fr); gap: 1.2em; padding: clamp(0.4rem, 2vw, 1.2rem); border: 1px solid var(--groove); background: white; color: #1d1a15; }

@media print {
  .tools { display: none; }
  .pages { display: block; padding: 0; border: 0; font-size: 9.5pt; line-height: 1.3; print-color-adjust: exact; }
}
