.portrait { display: block; width: 100%; aspect-ratio: 1; }

.shadow { fill: #12343a; opacity: 0.22; }
.patch { stroke: rgb(40 25 10 / 0.32); stroke-width: 0.1; stroke-linejoin: round; }

/* Each layer casts a thin shadow on the one under it. */
.lip { fill: none; stroke: rgb(30 20 10 / 0.13); stroke-width: 0.6; stroke-linejoin: round; translate: 0.05px 0.15px; }
.damp { fill: #24485c; opacity: 0.42; }

.eye { fill: #fffdf6; stroke: #33291f; stroke-width: 0.16; }
.pupil { fill: #2b231b; }
.glint { fill: white; }
.lid { fill: #8fa6b0; stroke: #33291f; stroke-width: 0.16; }
.line { fill: none; stroke: #2b231b; stroke-width: 0.32; stroke-linecap: round; }
