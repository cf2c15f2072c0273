.frame { transition: translate 0.25s; }
.frame rect { fill: var(--wood-dark); stroke: #0006; transition: fill 0.25s; }
.frame circle { fill: var(--warp); stroke: #2c1708; stroke-width: 1.5; }
.frame text { fill: #fff3dc; font: 700 10.5px var(--font-sans); text-anchor: middle; dominant-baseline: central; }
.frame.raised { translate: 0 -5px; }
.frame.raised rect { fill: #d9a441; }
.frame.raised text { fill: #33200a; }

.cover { transform-origin: 380px 10px; transition: transform 1.2s ease-in, opacity 0.4s 0.8s; }
.cover.lifted { transform: translateY(-30px) rotate(14deg) scale(0.7, 0.1); opacity: 0; }
.cover-shadow { fill: black; opacity: 0.4; }
.cover-cloth { fill: #8d3a2c; }
.sprig { stroke: #f0cf9c; stroke-width: 2.4; stroke-linecap: round; opacity: 0.45; }
.fold { fill: #2a0a08; opacity: 0.22; }
.hem { fill: none; stroke: #f0cf9c; stroke-width: 2; stroke-dasharray: 7 5; opacity: 0.8; }
