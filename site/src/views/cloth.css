.cloth path { fill: none; }
.cloth-shade { fill: color-mix(in srgb, var(--weft) 45%, black); }
.cloth-warp { stroke: var(--warp); stroke-width: 0.3; opacity: 0.4; }

.weft-dyed { fill: var(--weft); }
.weft-accent { fill: var(--weft-accent); }
.weft-borrowed { fill: #6b655e; }

.floats, .float-edges { stroke-linecap: round; }
.float-edges { stroke: color-mix(in srgb, var(--warp) 55%, #3a2410); stroke-width: 0.82; }
.floats { stroke: var(--warp); stroke-width: 0.64; }
