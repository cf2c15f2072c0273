.robe { display: block; width: 100%; filter: drop-shadow(0 0.5rem 0.8rem #0008); }

.pole { fill: var(--wood); }
.overdye { fill: var(--weft-accent); opacity: 0.55; }
.gap { fill: #15111a; }
.frays { fill: none; stroke: var(--warp); stroke-width: 1.3; stroke-linecap: round; opacity: 0.75; }
.seams { stroke: black; stroke-width: 1.2; opacity: 0.45; }
.drape { fill: black; opacity: 0.17; }
.trim { fill: none; stroke: var(--weft-accent); stroke-width: 16; }
.collar { fill: var(--weft-accent); stroke: #0005; }
.stitches { stroke: #ffb938; stroke-width: 2.6; stroke-dasharray: 6 4; filter: drop-shadow(0 0 1px black); }
