.keyboard {
  display: grid;
  gap: 6px;
  width: min(100%, 34rem);
}

.keyboard > div {
  display: flex;
  gap: clamp(3px, var(--column), 6px);
  justify-content: center;
}

.key {
  position: relative;
  display: grid;
  place-items: center;
  flex: 0 1 9%;
  min-width: 0;
  height: var(--key-height);
  border-radius: 7px;
  background: rgb(255 240 215 / 0.12);
  box-shadow: inset 0 1px rgb(255 240 215 / 0.12);
  color: var(--ink);
  font: 600 1.15rem var(--font-heading);
  touch-action: manipulation;
  transition: background 0.4s, color 0.4s;
}

.key:active { scale: 0.94; }
.broad { flex-basis: 14%; font-size: 1rem; }

.echoing {
  background: transparent;
  box-shadow: none;
  border: 1px dashed rgb(165 200 255 / 0.4);
  color: rgb(165 200 255 / 0.72);
  font-weight: 400;
}

.echoing small {
  position: absolute;
  top: 2px;
  right: 4px;
  color: var(--echo);
  font: 0.68rem/1 var(--font-sans);
}

.sing, .hint { color: var(--gold); }
.hint { font: italic clamp(0.8rem, 3 * var(--column), 1rem) var(--font-heading); }

.sing.ready {
  background: var(--gold);
  box-shadow: 0 0 20px rgb(240 195 110 / 0.5);
  color: #241705;
}

@media (hover: hover) {
  .key:hover:not(.echoing, .ready) { background: rgb(255 240 215 / 0.24); }
}

/* A narrow key has no room for the count beside its letter. */
@variant narrow-keys {
  .echoing { padding-top: 0.55rem; line-height: 1; }
  .echoing small { top: 1px; right: 2px; }
}
