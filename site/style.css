@import "stet/look";

@palette { color: #e3b04f; gray: warm }

:root {
  --font-heading: "Iowan Old Style", "Palatino Linotype", Palatino, Georgia, "Liberation Serif", serif;
  --wood: #a26c3a;
  --wood-dark: #734722;
  --gold: #f0c674;
}

body { min-height: 100dvh; background: #1b1722 radial-gradient(70rem 42rem at 45% 18rem, #3a2c2e, transparent) no-repeat; }

/* Each robe is dyed in its own colors. The threads are always the pale ones. */
.dye-indigo { --warp: #f4ead2; --weft: #2f4f9b; --weft-accent: #b5482f; }
.dye-madder { --warp: #fbe6c4; --weft: #ab3527; --weft-accent: #5c2238; }
.dye-moss { --warp: #f0e9bd; --weft: #43692f; --weft-accent: #9a5419; }
.dye-plum { --warp: #f9e0d6; --weft: #74336f; --weft-accent: #23706b; }
.dye-teal { --warp: #eef5e9; --weft: #13707c; --weft-accent: #c2513b; }
.dye-walnut { --warp: #f3d08a; --weft: #64381f; --weft-accent: #a72c2c; }
.dye-midnight { --warp: #f6cd68; --weft: #2c2f78; --weft-accent: #962c52; }

dialog { background: #27202b; }
dialog h2 { font: 700 1.5rem var(--font-heading); }
dialog > header h2 { margin: 0; }
dialog > header { display: flex; justify-content: space-between; align-items: center; margin-bottom: 0.75rem; }

.small-caps { font: 600 0.72rem var(--font-sans); letter-spacing: 0.04em; text-transform: uppercase; }

button.large { min-height: 2.9rem; padding-inline: 1.3rem; font-size: 1rem; }

/* All that sticks to an edge of the window is here, each with the padding that scrolls the focus
   clear of it. `sight.show_row` keeps a new row clear too. It asks the browser whether .advice
   sticks to the top and .controls to the foot, so it has to be told of any other that does. */

/* With a guild robe's rows on it, the paper may be taller than any window. */
.guild-study .advice { position: sticky; top: 0; z-index: 1; }
html:has(.guild-study) { scroll-padding-top: 5rem; }

/* Beside a long paper, the pedals stay at the top once the loom has gone by. They cover nothing. */
@media (width >= 48rem) { .controls { position: sticky; top: 0; } }

/* In one column the advice stays in sight, and the pedals in reach, from anywhere on the paper. */
@media (width < 48rem) {
  .advice { position: sticky; top: 0; z-index: 1; }
  .controls { position: sticky; bottom: 0; z-index: 2; }
  html { scroll-padding-block: 5rem 9rem; }
}

/* At about this width the button for weaving goes below the yarn, which makes .controls taller. */
@media (width < 20rem) { html { scroll-padding-bottom: 12rem; } }

@media (prefers-reduced-motion: reduce) {
  *, ::before, ::after { animation: none !important; transition: none !important; }
}
