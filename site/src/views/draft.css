/* The squares are as large as the paper allows, given how many threads and pedals there are. */
.draft {
  --gutter: 1.3rem;
  --cell: min(2.1rem, (100cqw - 2 * var(--gutter) - 0.4rem) / (var(--threads) + var(--pedals)));
  --row: var(--cell);
  display: grid;
  grid-template-columns: auto auto;
  justify-content: center;
  gap: 0.8rem 0.4rem;
}
.draft :global(#threading) { --mark-radius: 50%; }
.draft :global(#ties) { --mark-radius: 15%; }
.draft :global(.gutter) { flex: none; align-self: center; width: var(--gutter); font-size: 0.75rem; font-weight: 600; text-align: center; color: var(--faint-ink); }

.cloth-rows { grid-column: 1 / -1; }
.cloth-rows :global(h3) { margin: 0 0 0.3rem var(--gutter); color: var(--faint-ink); }
.cloth-rows :global(ol) { margin: 0; padding: 0; list-style: none; }
.no-rows { margin: 0 0 0 var(--gutter); padding: 0.45rem; border: 1px dashed var(--rule); font-size: 0.85rem; text-align: center; color: var(--faint-ink); }

.cloth-row { display: flex; }
.sampler .cloth-row + .cloth-row { margin-top: 5px; }
.cloth-row svg { flex: none; width: calc(var(--cell) * var(--threads)); height: var(--cell); outline: 2px solid color-mix(in srgb, var(--weft) 45%, black); outline-offset: -1px; }
.draft .gutter.tick { color: #27702f; font-size: 0.95rem; line-height: 1; }

/* A numbered row shares its gutter between the number and the tick. */
.row-number { flex: none; align-self: center; width: 0.5rem; font-size: 0.75rem; font-weight: 600; line-height: 1; color: var(--faint-ink); }
.draft .row-number + .tick { width: calc(var(--gutter) - 0.5rem); font-size: 0.8rem; }

.cross circle { fill: #d61f1f; stroke: white; stroke-width: 0.06; }
.cross path { stroke: white; stroke-width: 0.08; stroke-linecap: round; }

.pressed { display: flex; margin-left: calc(var(--gutter) + 0.4rem); }
.pressed span { display: grid; place-items: center; width: var(--cell); }
.pressed b { width: 84%; border-radius: 0.2rem; background: var(--wood-dark); color: #fff3dc; font-size: 0.75rem; line-height: calc(var(--cell) * 0.84); text-align: center; }

/* On a phone the pedals' grid goes below, and each row's pedals go over it. */
@container (width < 28rem) {
  .draft { --cell: min(2.1rem, (100cqw - var(--gutter)) / var(--threads)); --row: max(var(--cell), 1.7rem); grid-template-columns: auto; }
  .draft :global(#ties) { --cell: 2.1rem; order: 1; }
  .cloth-row { flex-wrap: wrap-reverse; }
  .pressed { width: 100%; margin: 0 0 0 var(--gutter); gap: 2px; }
  .pressed span { width: auto; }
  .pressed span:not(:has(b)) { display: none; }
  .pressed b { width: 1.2rem; margin-block: 2px; line-height: 1.1rem; }
}
