.singers {
  display: grid;
  grid-template-columns: repeat(4, minmax(0, var(--singer-width)));
  gap: clamp(2px, 1.5vw, 18px);
  justify-content: center;
}

.singer {
  display: grid;
  justify-items: center;
  gap: 3px;
  border-radius: 12px;
  background: none;
  opacity: 1;
  touch-action: manipulation;
}

svg { width: 100%; height: auto; overflow: visible; }

.letter {
  fill: var(--ink);
  font: 700 50px var(--font-heading);
  text-anchor: middle;
}

.meter {
  display: flex;
  align-items: center;
  gap: 4px;
  height: 1rem;
  color: var(--alarm);
  font: 600 0.78rem var(--font-sans);
}

.meter i {
  width: clamp(16px, 2vw, 24px);
  height: 7px;
  border: 1px solid color-mix(in srgb, var(--voice) 55%, transparent);
  border-radius: 4px;
  transition: background 0.7s, box-shadow 0.7s;
}

.meter .full { background: var(--voice); box-shadow: 0 0 8px var(--voice); }

.name {
  color: var(--voice);
  font: 0.72rem var(--font-sans);
  letter-spacing: 0.14em;
  text-transform: uppercase;
}
