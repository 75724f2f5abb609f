.cutout { display: grid; grid-template-columns: minmax(0, 1fr); gap: 0.6em 1.5em; }
p { margin: 0; }

.about { display: flex; flex-wrap: wrap; gap: 0.1em 1em; align-items: baseline; }
.name { width: 100%; margin: 0; font-size: 1.8em; line-height: 1.15; }
.colors { display: flex; flex-wrap: wrap; gap: 0 1em; }
.colors i { display: inline-block; width: 0.9em; height: 0.9em; margin-inline-end: 0.35em; border: 1px solid #5c5548; vertical-align: -0.1em; }

.plan { display: block; max-width: 100%; height: auto; margin-inline: auto; }
.plan text { fill: #1d1a15; font-family: Helvetica, Arial, sans-serif; text-rendering: geometricPrecision; }
.edge { fill: none; stroke: #1d1a15; stroke-width: 0.3; }
.creases { stroke-width: 0.085; }
.top { font-size: 0.8px; font-weight: 700; text-anchor: middle; stroke: white; stroke-width: 0.2; stroke-linejoin: round; paint-order: stroke; }
.number circle { fill: white; stroke-width: 0.05; }
.number text { font-size: 0.62px; font-weight: 700; text-anchor: middle; }
.ruler, .tick { fill: none; stroke: #1d1a15; stroke-width: 0.25; }
.check { font-size: 3px; }

.notes { display: grid; grid-template-columns: minmax(0, 1fr); gap: 0.6em; align-content: start; }
.legend { display: flex; flex-wrap: wrap; gap: 0.1em 1.5em; margin: 0; padding: 0; list-style: none; }
.legend li { display: flex; gap: 0.5em; align-items: center; margin: 0; }
.legend svg { flex: none; width: 4.5em; height: 1em; stroke: #1d1a15; stroke-width: 0.5; }

@media screen and (min-width: 56rem) {
  .cutout { grid-template: auto 1fr / auto minmax(17rem, 1fr); }
  .plan { grid-area: 1 / 1 / 3; }
}

/* The square keeps its size. What's round it is small, so that the largest fits with twelve ancestors. */
@media print {
  .cutout { gap: 2mm; break-after: page; }
  .name { width: auto; font-size: 16pt; }
  .plan { max-width: none; break-inside: avoid; }
  .notes { gap: 1.5mm; font-size: 8.5pt; }
  .notes :global(.ancestors h3) { margin: 0; font-size: 10pt; }
  .notes :global(.ancestors ul) { display: flex; flex-wrap: wrap; gap: 0 1.5em; font-size: 7.5pt; }
  .notes :global(.ancestors small) { font-size: 1em; }
}
