.singers {
  grid-area: singers;
  display: grid;
  grid-template-columns: repeat(4, minmax(0, var(--singer-width)));
  gap: clamp(2px, 1.5vw, 18px);
  justify-content: center;
}

.singer {
  --cover: #3a2233;
  --glow: transparent;
  --leaf: #f4ead5;
  --letter: #251a26;
  display: grid;
  grid-template-columns: minmax(0, 1fr);
  align-content: start;
  justify-items: center;
  gap: 3px;
  border-radius: 12px;
  background: none;
  opacity: 1;
  touch-action: manipulation;
}

.bass { --skin: #e2b08c; --hair: #c9c4c2; --lean: -12deg; }
.tenor { --skin: #c58c62; --hair: #6b4630; --lean: 10deg; }
.alto { --skin: #96603f; --hair: #46304a; --lean: -10deg; }
.soprano { --skin: #f3cdb0; --hair: #a8502f; --lean: 12deg; }

.exhausted { --cover: #d8452f; --glow: rgb(255 90 60 / 0.8); --leaf: #f3cfc2; }
.singer[aria-pressed="true"] { --cover: #ffc53d; --glow: rgb(255 205 100 / 0.9); }
.changed { --leaf: #ffdf94; --letter: #8f2413; }
.forbidden { --leaf: #26304f; --letter: var(--alarm); }

.meter {
  display: flex;
  align-items: center;
  gap: 4px;
  height: 1rem;
  color: var(--alarm);
  font: 600 0.78rem var(--font-sans);
}

.meter i {
  width: clamp(16px, 2vw, 24px);
  height: 7px;
  border: 1px solid color-mix(in srgb, var(--voice) 55%, transparent);
  border-radius: 4px;
  transition: background 0.7s, box-shadow 0.7s;
}

.meter .full { background: var(--voice); box-shadow: 0 0 8px var(--voice); }

.name {
  color: var(--voice);
  font: 0.7rem/1.5 var(--font-sans);
  letter-spacing: 0.1em;
  text-transform: uppercase;
}

[aria-pressed="true"] .name { text-decoration: underline 2px var(--gold); text-underline-offset: 5px; }

/* Beside the keys, a small phone has little width for the singers' names. */
@media (orientation: landscape) and (width < 44rem) {
  .name { letter-spacing: 0.03em; }
  .meter { font-size: 0.7rem; }
}
