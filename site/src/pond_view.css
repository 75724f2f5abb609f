/* However short the screen is, the whole pond fits on it. */
.pond { position: relative; width: min(100%, (100svh - 1rem) * 1.5); margin-inline: auto; overflow: hidden; border-radius: 16px; box-shadow: var(--lifted); user-select: none; }
svg { display: block; width: 100%; }
.life { position: absolute; inset: 0; cursor: crosshair; touch-action: manipulation; will-change: transform; }

.ripple, .crumb, .morsel, .tongue { pointer-events: none; }
.ripple { fill: none; stroke: white; stroke-width: 2.5; }
.crumb, .morsel { fill: #f6d28a; stroke: #a5702a; stroke-width: 1.5; stroke-linejoin: round; }
.crumb { animation: drop 0.45s ease-in; }
.tongue { stroke: #ee7f95; stroke-width: 6; stroke-linecap: round; }

@keyframes drop {
  from { scale: 2.4; opacity: 0; }
}

/* Chromium ignores touch-action on an inline element, even in an SVG. */
.pet { display: block; cursor: grab; touch-action: none; }
.pet:active { cursor: grabbing; }
.halo { fill: transparent; }
.halo.selected { fill: rgb(255 255 255 / 0.2); stroke: white; stroke-width: 2.5; stroke-dasharray: 9 7; }
.drip { fill: #2f7fd6; stroke: white; stroke-width: 2.5; }
text { fill: #173f44; font: 700 19px var(--font-heading); text-anchor: middle; stroke: rgb(255 255 255 / 0.85); stroke-width: 4; stroke-linejoin: round; paint-order: stroke; }
.rightward { text-anchor: start; }
.leftward { text-anchor: end; }
