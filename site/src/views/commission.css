.commission { display: grid; gap: 0.8rem; }

h2 { margin: 0; outline: none; font: 700 1.45rem/1.15 var(--font-heading); }
hgroup p { margin: 0.35rem 0 0; font: italic 1rem/1.35 var(--font-heading); color: #d5c7b4; }

@media (width < 72rem) {
  .commission { grid-template-columns: 10rem 1fr 1.4fr; align-items: center; gap: 1.25rem; }
}

/* The robe gives way to a long word in its title, which would otherwise widen the page. */
@media (width < 48rem) {
  .commission { grid-template-columns: minmax(0, 7.5rem) minmax(min-content, 1fr); gap: 0.75rem; padding-inline: 0.25rem; }
  .commission > :global(.notes) { grid-column: 1 / -1; }
  .guild-study > :global(.notes) { display: none; }
  h2 { font-size: 1.25rem; }
}
