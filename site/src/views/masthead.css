.masthead { display: flex; align-items: center; gap: 0.25rem; min-height: 3.75rem; }
h1 { margin: 0 auto 0 0; font-size: 1.45rem; color: var(--gold); }

/* A phone has room for the icons only, but a screen reader still gets the words. */
@media (width < 44rem) {
  .masthead { gap: 0; }
  h1 { font-size: 1.15rem; }
  button { padding-inline: 0.65rem; }
  button span { position: absolute; width: 1px; height: 1px; overflow: hidden; clip-path: inset(50%); }
}
