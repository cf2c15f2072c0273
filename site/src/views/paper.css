.paper {
  --ink: #33261a;
  --faint-ink: #75603f;
  --rule: #cbb78f;
  container-type: inline-size;
  display: grid;
  grid-template-columns: minmax(0, 1fr);
  gap: 0.9rem;
  padding: 1rem 1.1rem 1.2rem;
  border-radius: 0.4rem;
  background: #f3e8d0;
  box-shadow: 0 0.8rem 2.5rem #0008;
  color: var(--ink);

  /* Or the browser would scroll to hold still what's below a new row, even one that's in sight. */
  overflow-anchor: none;
}

/* It keeps room for its longest sentence, so that the chart doesn't jump under the pointer. */
.advice { display: grid; align-items: center; min-height: 3.9rem; margin: 0; padding: 0.4rem 0.8rem; border-radius: 0.3rem; background: #e8d9b6; font: 1.05rem/1.35 var(--font-heading); }
.tone-good { background: #d3e3bb; color: #1f4519; }
.tone-bad { background: #f4cdb9; color: #6e1a0e; }
@container (width < 31rem) { .advice { min-height: 4.8rem; font-size: 0.97rem; } }

footer { display: flex; flex-wrap: wrap; align-items: center; gap: 0.25rem; }

/* It's above "Undo", clear of the finger, and has its one line even when it's empty. */
.undone { width: 100%; height: 1.2rem; margin: -0.5rem 0 0; padding-inline: 0.65rem; font: italic min(0.95rem, 6cqw) / 1.2rem var(--font-heading); white-space: nowrap; }
footer .ghost { padding-inline: 0.65rem; touch-action: manipulation; }
footer .primary { margin-inline-start: auto; background: var(--weft); color: white; }

@media (width < 48rem) { .paper { padding: 0.6rem 0.6rem 0.9rem; } }
