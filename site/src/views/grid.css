h3 { margin: 0 0 0.1rem var(--gutter); color: var(--faint-ink); white-space: nowrap; }

.line { display: flex; }
.headings span:not(.gutter) { width: var(--cell); text-align: center; font-size: 0.72rem; color: var(--faint-ink); }

.square {
  display: grid;
  place-content: center;
  width: var(--cell);
  height: var(--row);
  min-height: 0;
  padding: 0;
  border-radius: 0;
  background: #fffaf0;
  box-shadow: inset 0 0 0 0.5px var(--rule), 0 0 0 0.5px var(--rule);
}
.line:nth-child(even) .square { background: #f8efdc; }
.square:disabled { opacity: 1; cursor: default; }
.square:focus-visible { position: relative; outline: 2px solid var(--ink); outline-offset: 0; }

.square::before {
  content: "";
  width: calc(var(--cell) * 0.64);
  aspect-ratio: 1;
  border-radius: var(--mark-radius);
  background: var(--weft);
  opacity: 0;
  scale: 0.5;
  transition: opacity 0.12s, scale 0.12s;
}
@media (hover: hover) {
  .square:enabled[aria-pressed="false"]:hover::before { opacity: 0.3; scale: 1; }
}
.square[aria-pressed="true"]::before { opacity: 1; scale: 1; }
