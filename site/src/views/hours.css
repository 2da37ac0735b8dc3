section {
  grid-area: hours;
  display: grid;
  grid-template-columns: 1fr auto;
  align-items: baseline;
  gap: 0.3rem 0.5rem;
}

ol { grid-column: 1 / -1; display: flex; gap: 4px; margin: 0; padding: 0; list-style: none; }
li { flex: 1; margin: 0; color: var(--faint); }
li.past { color: var(--ink); }
li[aria-current="true"] { color: var(--gold); }
.title, small { display: none; }
.track { display: block; height: 3px; border-radius: 2px; background: rgb(255 240 215 / 0.16); }
.track i { display: block; height: 100%; border-radius: 2px; background: var(--gold); transition: width 1s; }

p { margin: 0; font: italic clamp(0.85rem, 4 * var(--column), 0.95rem) var(--font-heading); }
dl { display: flex; gap: clamp(0.5rem, 3 * var(--column), 0.9rem); margin: 0; }
dl div { display: flex; align-items: baseline; gap: 0.35rem; }
dt { color: var(--faint); font-size: 0.7rem; letter-spacing: 0.12em; text-transform: uppercase; }
dd { margin: 0; font: 1.1rem/1 var(--font-heading); }

/* A small phone has no room for the night's progress along with the goals and a notice or a toast. */
@media (width < 34rem) and (height < 44rem), (width < 66rem) and (height < 34rem) {
  :global(.page:has(.anthem):has(.toast, .notices [role])) :is(ol, p) { display: none; }
}

@variant large {
  section {
    align-self: end;
    grid-template-columns: 1fr;
    gap: 0.9rem;
    padding: 1.1rem;
    border-radius: 14px;
    background: var(--pane);
  }

  ol { flex-direction: column; gap: 0.55rem; }
  li { display: grid; grid-template-columns: 1fr auto; align-items: baseline; gap: 2px; }
  .title { display: block; font: 1.05rem var(--font-heading); }
  small { display: block; color: inherit; font-size: 0.72rem; }
  .track { grid-column: 1 / -1; }
  dl { order: -1; gap: 2rem; }
  dl div { flex-direction: column; gap: 0.1rem; }
  dd { font-size: 2.4rem; }
}

/* In a short window, the goals take the room that's between the hours. */
@variant short-large {
  section:has(:global(.anthem)) { gap: 0.5rem; padding-block: 0.7rem; }
  section:has(:global(.anthem)) ol { gap: 0.1rem; }
}
