.wanted:not([aria-current]) { opacity: 0.3; }

.wanted[aria-current] { margin-block: 0.35rem; border-radius: 0.2rem; background: #f6d488; box-shadow: 0 0 0 0.2rem #f6d488; }
.wanted[aria-current] :global(.gutter)::before { content: "→"; color: var(--ink); }

.strip .flawed { margin-bottom: 0.35rem; border-radius: 0.2rem; background: #f4cdb9; box-shadow: 0 0 0 0.15rem #f4cdb9; }

/* A phone has no room beside the rows for their pedals, and above them they'd break up the pattern. */
@container (width < 28rem) { .strip :global(.pressed) { display: none; } }
