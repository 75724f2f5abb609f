.tools { margin-bottom: 0.8rem; }
.pages { display: grid; grid-template-columns: minmax(0, 1fr); gap: 1.2em; padding: clamp(0.4rem, 2vw, 1.2rem); border: 1px solid var(--groove); background: white; color: #1d1a15; }

.diagrams { display: grid; grid-template-columns: repeat(auto-fill, minmax(min(100%, 20rem), 1fr)); gap: 1rem 1.5rem; margin: 0; padding: 0; list-style: none; }
.diagrams li { display: flex; flex-direction: column; margin: 0; padding-top: 0.5em; border-top: 1px solid #cfc6b4; }
.words { display: flex; flex-wrap: wrap; gap: 0 0.5em; align-items: baseline; line-height: 1.25; }
.numeral { font: 700 1.4em / 1 var(--font-heading); }
.says { margin: 0; }
.whose { margin-inline-start: auto; color: #5c5548; font-size: 0.8em; overflow-wrap: anywhere; }
.passed { color: #5c5548; font-style: italic; }
