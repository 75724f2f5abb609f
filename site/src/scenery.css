.bank { fill: #b3cc8a; }
.sand { fill: #efe0b4; stroke: #efe0b4; stroke-width: 26; }
.rim { fill: #3d8791; opacity: 0.5; }
.cast { fill: #12343a; opacity: 0.18; }

.pad { fill: #3f8a5c; }
.pad.lit { fill: #4d9a68; }
.petal { fill: #f2b3c3; }
.petal.lit { fill: #fde3e8; }
.pollen { fill: #f2bd45; }
.blade { fill: #55853f; }
.blade.lit { fill: #72a351; }
.cattail { fill: #8a5a3b; }

.stone { fill: #c4b29a; }
.stone.lit { fill: #e6d9c3; }

text { fill: #6b5a44; font: italic 19px var(--font-heading); text-anchor: middle; }
