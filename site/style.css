@import "stet/look";

@palette { color: #e3b04f; gray: warm }

:root {
  --font-heading: "Iowan Old Style", "Palatino Linotype", Palatino, Georgia, "Liberation Serif", serif;
  --wood: #a26c3a;
  --wood-dark: #734722;
  --gold: #f0c674;
}

body { min-height: 100dvh; background: #1b1722 radial-gradient(70rem 42rem at 45% 18rem, #3a2c2e, transparent) no-repeat; }

/* Each robe is dyed in its own colors. The threads are always the pale ones. */
.dye-indigo { --warp: #f4ead2; --weft: #2f4f9b; --weft-accent: #b5482f; --trim: #b5482f; }
.dye-madder { --warp: #fbe6c4; --weft: #ab3527; --weft-accent: #5c2238; --trim: #5c2238; }
.dye-moss { --warp: #f0e9bd; --weft: #43692f; --weft-accent: #9a5419; --trim: #9a5419; }
.dye-plum { --warp: #f9e0d6; --weft: #74336f; --weft-accent: #23706b; --trim: #23706b; }
.dye-teal { --warp: #eef5e9; --weft: #13707c; --weft-accent: #c2513b; --trim: #c2513b; }
.dye-walnut { --warp: #f3d08a; --weft: #64381f; --weft-accent: #a72c2c; --trim: #a72c2c; }
.dye-midnight { --warp: #f6cd68; --weft: #2c2f78; --weft-accent: #962c52; --trim: #962c52; }

dialog { background: #27202b; }
dialog h2 { font: 700 1.5rem var(--font-heading); }
dialog > header h2 { margin: 0; }
dialog > header { display: flex; justify-content: space-between; align-items: center; margin-bottom: 0.75rem; }

button.large { min-height: 2.9rem; padding-inline: 1.3rem; font-size: 1rem; }

/* Whatever takes the focus is scrolled clear of the advice and the pedals, where they stick. */
html:has(.guild-study) { scroll-padding-top: 5rem; }
@media (width < 48rem) { html { scroll-padding-block: 5rem 9rem; } }
@media (width < 20rem) { html { scroll-padding-bottom: 12rem; } }

@media (prefers-reduced-motion: reduce) {
  *, ::before, ::after { animation: none !important; transition: none !important; }
}
