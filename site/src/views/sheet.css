aside {
  grid-area: sheet;
  display: flex;
  flex-direction: column;
  justify-self: center;
  width: min(100%, 34rem);
  max-height: 26rem;
  margin-block: 0.6rem 1rem;
  padding: 0.5rem;
  border-radius: 14px;
  background: rgb(255 240 215 / 0.05);
}

header { display: flex; align-items: center; padding-left: 0.5rem; }
header button { color: var(--gold); }
h2 { flex: 1; margin: 0; font: 1.15rem var(--font-heading); white-space: nowrap; }

#bars {
  overflow-y: auto;
  scroll-behavior: smooth;
  scrollbar-width: thin;
  scrollbar-color: rgb(255 240 215 / 0.25) transparent;
}

h3 { height: 30px; margin: 0 0.5rem; color: var(--faint); font: italic 0.92rem/30px var(--font-heading); }
p { margin: 0.7rem 0.5rem; color: var(--faint); font: 0.95rem/1.35 var(--font-heading); }

.bar {
  display: grid;
  grid-template-columns: 1.5rem auto minmax(0, 1fr);
  align-items: center;
  gap: 0.4rem;
  width: 100%;
  height: 30px;
  border-radius: 6px;
  outline-offset: -2px;
}

.bar:hover { background: rgb(255 240 215 / 0.08); }
.bar[aria-current="true"] { background: rgb(240 195 110 / 0.17); }
small { color: var(--faint); font-size: 0.68rem; text-align: right; }

.word span {
  display: inline-block;
  width: 1.1rem;
  color: var(--voice);
  font: 700 1.05rem var(--font-heading);
  text-align: center;
}

.word .held { color: var(--faint); font-weight: 400; }
.lines { grid-area: 1 / 3; width: 100%; height: 30px; }
.reached { box-shadow: inset 0 0 0 1px rgb(240 195 110 / 0.55); }
.star { grid-area: 1 / 3; display: flex; justify-self: end; margin-right: 0.2rem; color: var(--gold); font-size: 0.8rem; }
.star :global(svg) { fill: currentColor; }
path { fill: none; stroke: var(--voice); stroke-width: 2; vector-effect: non-scaling-stroke; }

/* Where the toasts are above the keys, the page can't scroll far enough for them to meet. */
@media (height >= 34rem), (orientation: portrait) {
  aside { max-height: min(26rem, 100svh - 3 * var(--key-height) - 2 * var(--toast-height) - 3.5rem); }
}

@variant large {
  aside { align-self: start; max-height: 100%; margin: 0; background: var(--pane); }
}

@media (prefers-reduced-motion: reduce) {
  #bars { scroll-behavior: auto; }
}
