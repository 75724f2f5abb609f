path { stroke-linejoin: round; stroke-linecap: round; }
.lip { fill: none; stroke: rgb(30 20 10 / 0.12); stroke-width: 0.5; }
.piece { stroke: rgb(40 25 10 / 0.45); stroke-width: 0.07; }
.halo { fill: none; stroke: var(--sheet); stroke-width: 0.42; }
.crease { fill: none; stroke-width: 0.22; }

.pattern { display: block; width: 100%; }
.square { fill: white; stroke: #b9ac94; stroke-width: 0.15; }
.pattern .crease { stroke-width: 0.3; transition: stroke-width 0.2s; }
.pattern .crease.current { stroke-width: 0.8; }

@media (forced-colors: active) {
  .square { stroke: CanvasText; }
}
