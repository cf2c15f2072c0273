ol.robe-rows { margin-bottom: 0.8rem; }
.robe-rows :global(li + li) { margin-top: 2px; }

.ask { display: grid; grid-template-columns: auto; gap: 0; height: auto; margin: 0.7rem 0 0 var(--gutter); padding: 0.35rem 0.8rem; border-color: var(--rule); background: #fffaf0; color: var(--ink); text-align: start; white-space: normal; }
.ask small { font-size: 0.78rem; font-weight: 400; color: var(--faint-ink); }
