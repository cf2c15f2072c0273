.wardrobe { width: min(56rem, 100vw - 1.5rem); max-width: none; padding-top: 0; scroll-padding-top: 4.25rem; }

/* "Close" stays in sight, and a robe that's scrolled to is kept clear of it. */
.wardrobe > header { position: sticky; top: 0; z-index: 1; margin: 0; padding-block: 1.5rem 0.75rem; background: inherit; }

section + section { margin-top: 1.25rem; }
h3.small-caps { margin: 0 0 0.4rem; font-size: 0.8rem; color: var(--gold); }

ul { display: grid; grid-template-columns: repeat(auto-fill, minmax(min(11rem, 45%), 1fr)); gap: 0.5rem; margin: 0; padding: 0; list-style: none; }
li { margin: 0; }

.hanger { display: grid; grid-template-columns: minmax(0, 1fr); align-content: start; gap: 0.15rem; width: 100%; height: 100%; padding: 0.7rem; border-radius: 0.5rem; text-align: center; white-space: normal; }
/* A short window still has room for a whole robe, with its name. */
.hanger :global(.robe) { max-height: calc(100dvh - 13rem); }
.hanger:hover { background: #ffffff12; }
.hanger[aria-current="true"] { box-shadow: inset 0 0 0 2px var(--gold); }
b { margin-top: 0.3rem; font: 700 1rem/1.2 var(--font-heading); }
small { color: var(--muted-foreground); }
.mended { color: var(--gold); }
