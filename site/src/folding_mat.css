.mat { display: block; width: min(100%, max(16rem, 100dvh - 15rem)); margin-inline: auto; border-radius: 14px; background: #2f6b62; cursor: grab; touch-action: none; user-select: none; }
.mat:active { cursor: grabbing; }
.rule { fill: none; stroke: rgb(255 255 255 / 0.25); stroke-width: 0.1; }
.ghost-of { fill: white; opacity: 0.18; }
.guide { stroke: white; stroke-width: 0.2; stroke-dasharray: 0.7 0.5; }
.arrow { fill: none; stroke: white; stroke-width: 0.3; stroke-linecap: round; }
.handle { fill: white; }
