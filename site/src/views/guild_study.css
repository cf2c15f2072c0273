ol.robe-rows { margin-bottom: 0.8rem; }
.robe-rows :global(li + li) { margin-top: 2px; }

/* In one column the loom lies between the paper and the notes' usual place, so they move here. */
.notes-by-rows { display: none; contain: inline-size; margin-bottom: 0.8rem; }
.notes-by-rows :global(.notes) { gap: 0.35rem; }
.notes-by-rows :global(.notes h3) { margin-bottom: 0; }
.notes-by-rows :global(.note) { padding: 0.35rem 0.6rem 0.15rem; box-shadow: 0 0.1rem 0.25rem #0004; }
.notes-by-rows :global(.note p) { font-size: 0.9rem; line-height: 1.2; }
@media (width < 48rem) { .notes-by-rows { display: block; } }

.ask { display: grid; grid-template-columns: auto; gap: 0; height: auto; margin: 0.7rem 0 0 var(--gutter); padding: 0.35rem 0.8rem; border: 1px solid var(--rule); background: #fffaf0; color: var(--ink); text-align: start; white-space: normal; }
.ask small { font-size: 0.78rem; font-weight: 400; color: var(--faint-ink); }

/* While its question is open, the look's spinner would take a line and push the chart down. */
.ask[aria-busy]::before { display: none; }
