/* On a small screen, all of this is one row. */
.anthem {
  container-type: inline-size;
  grid-column: 1 / -1;
  display: flex;
  align-items: center;
  justify-content: space-between;
  gap: 0.3rem;
  border-radius: 7px;
  background: var(--pane);
}

h2 { display: none; margin: 0; color: var(--gold); font: 1.15rem var(--font-heading); }
h2 small { color: var(--faint); font: italic 0.95rem var(--font-heading); }

ol, dl { display: flex; margin: 0; padding: 0; list-style: none; }
dl { gap: clamp(0.35rem, 2.2cqw, 0.9rem); }
li, dl div { display: grid; justify-items: center; gap: 1px; margin: 0; }
li small, dt { color: var(--faint); font: 0.65rem/1 var(--font-sans); letter-spacing: 0.04em; text-transform: uppercase; }
b, dd { margin: 0; font: clamp(0.85rem, 4.4cqw, 1.05rem)/1 var(--font-heading); }

li { padding: 3px clamp(3px, 1.3cqw, 8px); border-radius: 7px; transition: background 0.6s, color 0.6s; }
.reached, .reached small { color: var(--gold); }
li[aria-current="true"] { background: var(--gold); color: #241705; }
li[aria-current="true"] :is(b, small) { color: inherit; font-weight: 700; }

.take-back {
  flex: none;
  min-height: 2rem;
  padding: 0 clamp(0.35rem, 2cqw, 0.6rem);
  border: 0;
  background: rgb(255 240 215 / 0.12);
  color: var(--ink);
  font: clamp(0.8rem, 3.9cqw, 0.95rem) var(--font-heading);
  touch-action: manipulation;
}

@variant large {
  .anthem { order: -1; flex-wrap: wrap; gap: 0.6rem 0; background: none; }
  h2 { display: block; }
  ol { width: 100%; justify-content: space-between; }
  li { gap: 3px; padding: 6px; }
  b { font-size: 1.05rem; }
  dl { gap: 1.2rem; }
  dl div { justify-items: start; }
  dd { font-size: 1.9rem; }
  .take-back { padding-inline: 0.6rem; font-size: 0.95rem; }
}
