.page {
  position: relative;
  isolation: isolate;
  overflow: clip;
  display: grid;
  grid-template: "masthead" 3rem "hours" 2rem "stage" max(100svh - 5rem, 30rem) "sheet" auto / minmax(0, 1fr);
  padding-inline: 0.6rem;
  color: var(--ink);
}

/* The wall fades into the dark behind the keys. */
.page::after {
  content: "";
  position: absolute;
  z-index: -1;
  inset: 0;
  background: linear-gradient(transparent 52dvh, #0c0b16 86dvh);
}

main {
  grid-area: stage;
  display: flex;
  flex-direction: column;
  align-items: center;
  padding-bottom: 0.7rem;
}

@media (width >= 66rem) {
  .page {
    grid-template: "masthead stage sheet" auto "hours stage sheet" minmax(0, 1fr) / 14.5rem 1fr 14.5rem;
    height: max(100dvh, 36rem);
    padding: 1.3rem;
  }

  main { margin-block: -1rem; }
}
