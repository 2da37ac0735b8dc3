/* style.css lists the layouts, and says which windows get each. */
.page {
  position: relative;
  isolation: isolate;
  overflow: clip;
  display: grid;
  grid-template: "screen" auto "sheet" auto / minmax(0, 1fr);
  padding-inline: 0.6rem;
  color: var(--ink);
}

/* The stone fades into the dark behind the keys, and on a phone behind the title too. */
.page::after {
  content: "";
  position: absolute;
  z-index: -1;
  inset: 0;
  background: linear-gradient(#0c0b16 calc(2rem + var(--toast-room)), transparent 10rem 52svh, #0c0b16 86svh);
}

/* All that's needed for play fits the window, and the dome has whatever height is left. */
.screen {
  display: grid;
  grid-template: "masthead" 2.75rem "hours" auto "stage" 1fr / minmax(0, 1fr);
  min-height: 100svh;
  padding-top: var(--toast-room);
}

main {
  grid-area: stage;
  display: flex;
  flex-direction: column;
  align-items: center;
  padding-bottom: clamp(0.35rem, 2vw, 0.7rem);
}

.notices { grid-area: notices; width: min(100%, 34rem); }

.notices :global([role]) {
  display: flex;
  align-items: center;
  justify-content: space-between;
  gap: 0.5rem;
  margin: 0.25rem 0 0;
  padding-left: 0.6rem;
  border: 1px solid var(--alarm);
  border-radius: 8px;
  background: #1a162c;
  font: 0.8rem/1.15 var(--font-sans);
}

.notices :global(button) {
  flex: none;
  min-height: 2rem;
  border: 0;
  background: none;
  box-shadow: none;
  color: var(--gold);
  font: inherit;
}

@variant beside {
  .screen {
    grid-template:
      "dome masthead" 2.75rem
      "dome hours" auto
      "dome notices" auto
      "dome finale" auto
      "dome panel" 1fr
      "singers panel" auto
      / minmax(0, 1fr) minmax(17.5rem, 1.1fr);
    column-gap: clamp(0.25rem, 10vw - 3.3rem, 1rem);
    padding-block: 0 0.5rem;
  }

  main { display: contents; }

  .page::after {
    background:
      linear-gradient(transparent calc(100svh - 11rem), #0c0b16 95svh),
      linear-gradient(to right, transparent 46%, rgb(12 11 22 / 0.85) 56%);
  }
}

@variant large {
  .page {
    grid-template: "masthead stage sheet" auto "hours stage sheet" minmax(0, 1fr) / 14.5rem 1fr 14.5rem;
    height: 100dvh;
    padding: 1.3rem;
  }

  .page::after { background: linear-gradient(transparent 52%, #0c0b16 86%); }
  .screen { display: contents; }
  main { margin-block: -1rem; }
}
