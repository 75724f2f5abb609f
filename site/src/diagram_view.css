.diagrams { display: grid; grid-template-columns: repeat(auto-fill, minmax(min(100%, 20rem), 1fr)); gap: 1rem 1.5rem; margin: 0; padding: 0; list-style: none; }
.diagrams li { display: flex; flex-direction: column; margin: 0; padding-top: 0.5em; border-top: 1px solid #cfc6b4; }
.words { display: flex; flex-wrap: wrap; gap: 0 0.5em; align-items: baseline; line-height: 1.25; }
.numeral { font: 700 1.4em / 1 var(--font-heading); }
.says { margin: 0; }
.whose { margin-inline-start: auto; color: #5c5548; font-size: 0.8em; }
.tip { padding-bottom: 0.2em; font-size: 0.85em; font-style: italic; text-align: center; }
.passed { color: #5c5548; font-style: italic; }

.signs { display: flex; flex-wrap: wrap; gap: 0.2em 1.5em; margin: 0 0 0.7em; padding: 0; list-style: none; }
.signs li { display: flex; gap: 0.5em; align-items: center; margin: 0; }
.signs svg { flex: none; height: 1.6em; }

.stencils { display: block; width: 0; height: 0; }
.picture { display: block; width: 100%; }
path { stroke-linejoin: round; }
.leaf { stroke: #1d1a15; stroke-width: 0.2; }
.rim { fill: none; stroke: #1d1a15; stroke-width: 0.75; }
.cast { fill: rgb(30 20 10 / 0.25); translate: 0.5px 0.7px; }
.hatching { stroke: rgb(29 26 21 / 0.6); stroke-width: 0.2; }
.hatching.glint { stroke: rgb(255 255 255 / 0.55); stroke-width: 0.3; }
.x-ray { stroke: #1d1a15; stroke-width: 0.45; stroke-dasharray: 0 0.9; stroke-linecap: round; }
.halo { fill: none; stroke: white; stroke-width: 1; }
.fold-line { stroke: #1d1a15; stroke-width: 0.42; }
.hairline { stroke: #5b7bab; stroke-width: 0.15; }
.ring { fill: none; stroke: #6f675a; stroke-width: 0.2; }
.ring.window { stroke-width: 0.35; }

.arrow path { stroke: #1d1a15; stroke-width: 0.4; }
.arrow .shaft { fill: none; }
.arrow .halo { stroke: white; stroke-width: 0.9; stroke-opacity: 0.8; }
.arrow .head { fill: #1d1a15; stroke-width: 0.3; }
.arrow .head.hollow { fill: white; }

.measure .rule { fill: none; stroke: #12407e; stroke-width: 0.28; }
.measure .halo { stroke-width: 0.75; stroke-opacity: 0.85; }
.measure rect { fill: white; }
.measure text { fill: #12407e; font: 2.9px Helvetica, Arial, sans-serif; text-anchor: middle; text-rendering: geometricPrecision; }

/* Four rows fit on a page, so the thirteen pictures take two. Long names take room from a picture. */
@media print {
  .diagrams { grid-template-columns: 1fr 1fr; gap: 0 4mm; }
  .diagrams li { min-width: 0; break-inside: avoid; }
  .diagrams li:not(.passed) { height: 61mm; }
  .picture { flex: 1; min-height: 0; }
}
