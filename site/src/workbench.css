.workbench { display: grid; grid-template-columns: minmax(0, 1.3fr) minmax(0, 1fr); gap: 1.4rem; align-items: start; }
.advice { margin: 0.6rem 0 0; font: italic 1.1rem var(--font-heading); text-align: center; }
.tools { display: grid; grid-template-columns: minmax(0, 1fr); gap: 0.8rem; }

.recipe { padding: 0.6rem 0.8rem; border-radius: 12px; background: var(--table); }
h3 { margin: 0; font-size: 1.05rem; }
ol { margin: 0.2rem 0 0; padding-inline-start: 1.2rem; }
li { margin: 0; }

.swatches { display: grid; grid-template-columns: repeat(12, 1fr); gap: 0.35rem; }
.swatches button { min-width: 0; min-height: 0; aspect-ratio: 1; border-radius: 4px; }
.swatches [aria-pressed=true] { box-shadow: 0 0 0 2px var(--sheet), 0 0 0 4px var(--foreground); }

.exact { display: grid; grid-template-columns: 1fr 1fr; gap: 0.5rem 0.8rem; padding-top: 0.4rem; }

@media (max-width: 48rem) {
  .workbench { grid-template-columns: minmax(0, 1fr); gap: 0.8rem; }
  .recipe { order: 1; }
}

@media (forced-colors: active) {
  .swatches button { forced-color-adjust: none; border: 1px solid ButtonText; }
  .swatches [aria-pressed=true] { box-shadow: 0 0 0 2px Canvas, 0 0 0 4px Highlight; }
  .swatches :focus-visible { outline-color: CanvasText; }
}
