.workshop { max-width: 90rem; margin-inline: auto; padding: 0 1.25rem 2rem; background: none; }

.bench { display: grid; grid-template-columns: minmax(0, 17fr) minmax(0, 24fr) minmax(0, 37fr); justify-content: center; align-items: start; gap: 1.5rem; }

/* A tall window has its spare room above the bench as well as below. */
@media (width >= 72rem) { .workshop > :global(main) { margin-top: clamp(0rem, (100dvh - 44rem) / 3, 7rem); } }

@media (width < 72rem) {
  .bench { grid-template-columns: minmax(0, 2fr) minmax(0, 3fr); }
  .bench > :global(.commission) { grid-column: 1 / -1; }
}

/* The pedals stick, as style.css says, and this lets them follow a long paper to its end. */
@media (width >= 48rem) { .loom-side { align-self: stretch; } }

/* In one column the pedals come last, so that they can stick to the foot of the window. */
@media (width < 48rem) {
  .workshop { padding: 0 0.5rem; }
  .bench { display: flex; flex-direction: column; align-items: stretch; gap: 1rem; }
  .loom-side { display: contents; }
  .loom-side > :global(.loom) { max-width: 22rem; margin-inline: auto; }
  .controls { order: 1; margin-inline: -0.5rem; padding: 0 0.75rem 0.5rem; border-top: 0.4rem solid var(--wood); background: #1b1722; }
}
