.finale { display: grid; grid-template-columns: minmax(0, 37rem) minmax(0, 31rem); justify-content: center; align-items: center; gap: 1.5rem 3.5rem; padding-top: 1rem; }

.verdict { display: grid; gap: 1.25rem; }
h2 { margin: 0; outline: none; font: 700 2rem/1.1 var(--font-heading); }
blockquote { margin: -0.5rem 0 0; padding: 0; border: 0; font: italic 1.25rem/1.35 var(--font-heading); color: #d5c7b4; }

figure { margin: 0; }
figure svg { display: block; width: 100%; border-radius: 0.4rem; background: #15111a; }
figcaption { display: grid; grid-template-columns: repeat(3, 1fr); margin-top: 0.3rem; font-size: 0.85rem; text-align: center; }
figcaption b { color: var(--gold); }
.seam { stroke: #ffb938; stroke-width: 0.24; stroke-linecap: round; filter: drop-shadow(0 0 0.08px black); }

/* The strip is let down into the gap, and then the needle runs down both sides. */
.new-strip, .mended :global(.mend) { animation: unroll 1.4s 0.3s ease-in-out backwards; }
.seam, .mended :global(.stitches) { animation: unroll 1.4s 1.7s linear backwards; }
@keyframes unroll { from { clip-path: inset(0 -5% 100%); } to { clip-path: inset(0 -5%); } }

.seals { display: grid; grid-template-columns: repeat(3, 1fr); gap: 0.75rem; margin: 0; padding: 0; list-style: none; }
.seals li { display: grid; justify-items: center; align-content: start; gap: 0.15rem; margin: 0; text-align: center; color: var(--muted-foreground); }
.seals .earned b { color: var(--gold); }
.wax { display: grid; place-items: center; width: 3rem; height: 3rem; margin-bottom: 0.2rem; border: 2px dashed; border-radius: 50%; font-size: 1.3rem; }
.earned .wax { border: 3px double #7d5618; background: radial-gradient(circle at 35% 30%, #fbe3a4, #d19a34); color: #4a2f08; animation: stamp 0.4s 1s ease-out backwards; }
@keyframes stamp { from { scale: 1.8; opacity: 0; } }

@media (width < 52rem) { .finale { grid-template-columns: minmax(0, 30rem); padding: 0 0.5rem 1.5rem; } }
