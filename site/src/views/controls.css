.treadles { display: flex; justify-content: center; gap: 0.5rem; padding-inline: 8%; }

/* Each pedal hangs from the loom by a cord, which stretches as it goes down. */
.treadle {
  flex: 0 1 3.6rem;
  height: 6.2rem;
  padding: 0;
  display: grid;
  grid-template-columns: 1fr;
  align-items: start;
  border-radius: 0.5rem;
  background: linear-gradient(#c9b48c, #c9b48c) top / 2px 2rem no-repeat;
}
.treadle span {
  display: grid;
  place-items: center;
  width: 100%;
  height: 4.2rem;
  translate: 0 0.7rem;
  border-radius: 0.4rem 0.4rem 1rem 1rem;
  background: linear-gradient(var(--wood-dark), var(--wood) 45%);
  box-shadow: 0 0.45rem 0 #3c2310;
  color: #fff3dc;
  font: 700 1.5rem var(--font-heading);
  transition: translate 0.18s, box-shadow 0.18s;
}
.treadle:hover span { filter: brightness(1.12); }
.treadle[aria-pressed="true"] span {
  background: linear-gradient(#d9a441, #f6d488 45%);
  box-shadow: 0 0.45rem 0 #7d5618, 0 0 1.2rem #f6d48866;
  color: #33200a;
}
.treadle.down span { translate: 0 1.7rem; box-shadow: 0 0.1rem 0 #3c2310; }

/* The button has room for all six pedals on two lines, so choosing them moves nothing. If that
   leaves too little for the yarn, the button goes below it. */
.shuttle-bar { display: flex; flex-wrap: wrap; align-items: center; gap: 0.3rem 0.5rem; margin-top: 0.6rem; }
.shuttle-bar button { flex: 1 1 10rem; min-width: 0; padding: 0.2rem 0.5rem; line-height: 1.15; white-space: normal; }
.yarn { flex: 20 1 7rem; }

.yarn p { margin: 0.3rem 0 0; font-size: 0.9rem; color: var(--muted-foreground); }
.bobbins { display: flex; gap: 0.45rem; }
.looms { align-self: center; font-size: 0.9rem; font-weight: 600; line-height: 1.1; color: var(--gold); }
.bobbin {
  flex: none;
  width: 1.3rem;
  height: 1.8rem;
  border-block: 3px solid var(--wood);
  border-radius: 3px;
  background: linear-gradient(var(--wood-dark), var(--wood-dark)) center / 30% 100% no-repeat;
}
.bobbin.full {
  background: repeating-linear-gradient(170deg, var(--weft) 0 3px, color-mix(in srgb, var(--weft) 55%, white) 3px 4px) center / 84% 100% no-repeat;
}

@media (width < 48rem) {
  .treadles { padding: 0; }
  .treadle { height: 4rem; background-size: 2px 1.2rem; }
  .treadle span { height: 2.75rem; translate: 0 0.4rem; font-size: 1.25rem; }
  .treadle.down span { translate: 0 1rem; }
  .shuttle-bar { margin-top: 0.2rem; }
  .bobbin { width: 1rem; height: 1.3rem; }
  .looms { font-size: 0.8rem; }
  .yarn p { margin-top: 0.1rem; font-size: 0.8rem; }
}
