.loom { display: block; width: 100%; overflow: visible; }

.well { fill: #0d0b12; opacity: 0.6; }
.wood { fill: var(--wood); }
.wood.post { fill: var(--wood-dark); }
.grain { fill: none; stroke: #2c1708; stroke-linecap: round; opacity: 0.25; }

.thread { stroke: var(--warp); stroke-width: 2; opacity: 0.3; }
.lift path { fill: none; stroke-linecap: round; }
.lift-thread { stroke: var(--warp); stroke-width: 2; transition: stroke-width 0.25s; }
.lift-shadow { stroke: black; stroke-width: 7; opacity: 0.6; }
.lift { opacity: 0; transition: opacity 0.25s; }
.lift.up { opacity: 1; }
.lift.up .lift-thread { stroke-width: 8; }

/* The shuttle rests on whichever side its last throw left it. */
.shuttle { --from: 40px; --to: 380px; transform: translate(var(--to), 262px); }
.shuttle.leftward { --from: 380px; --to: 40px; }
.shuttle.thrown { animation: throw 0.6s 0.15s ease-in-out backwards; }
.shuttle path { fill: #e0b075; stroke: var(--wood-dark); }
.shuttle rect { fill: var(--weft); }
@keyframes throw { from { transform: translate(var(--from), 262px); } }

.advancing { animation: advance 0.3s 0.6s ease-out backwards; }
@keyframes advance { from { transform: translateY(-1px); } }
