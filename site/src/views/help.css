.help { width: min(36rem, 100vw - 1.5rem); max-width: none; }
.help :global(dl.shortcuts) { font-size: 0.9rem; }
b { color: var(--gold); }
li + li { margin-top: 0.5rem; }
