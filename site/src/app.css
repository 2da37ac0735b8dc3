.page {
  position: relative;
  isolation: isolate;
  overflow: clip;
  display: grid;
  grid-template: "masthead" 3rem "hours" 2rem "stage" minmax(calc(100svh - 5rem), auto) "sheet" auto / minmax(0, 1fr);
  padding-inline: 0.6rem;
  color: var(--ink);
}

/* The stone fades into the dark behind the keys, and on a phone behind the title too. */
.page::after {
  content: "";
  position: absolute;
  z-index: -1;
  inset: 0;
  background: linear-gradient(#0c0b16 2rem, transparent 10rem 52svh, #0c0b16 86svh);
}

main {
  grid-area: stage;
  display: flex;
  flex-direction: column;
  align-items: center;
  padding-bottom: 0.7rem;
}

@media (width >= 66rem) {
  .page {
    grid-template: "masthead stage sheet" auto "hours stage sheet" minmax(0, 1fr) / 14.5rem 1fr 14.5rem;
    height: max(100dvh, 36rem);
    padding: 1.3rem;
  }

  .page::after { background: linear-gradient(transparent 52%, #0c0b16 86%); }
  main { margin-block: -1rem; }
}
