header { grid-area: masthead; display: flex; align-items: center; justify-content: space-between; }
h1 { margin: 0; font: 1.15rem/1.05 var(--font-heading); letter-spacing: 0; }
h1 span { color: var(--gold); font-style: italic; white-space: nowrap; }
.tools { display: flex; align-items: center; gap: 2px; }
.tools button { color: var(--ink); }
.tools .book { padding-inline: 0.45rem; color: var(--gold); font: 1rem var(--font-heading); }

h2 { outline: none; font: 1.6rem var(--font-heading); }
dl { display: block; }
dt { color: var(--gold); font: 1.15rem var(--font-heading); }
dd { margin: 0.15rem 0 0.9rem; }

/* The smallest phones need the title's room for the buttons. */
@media (width < 23rem), (orientation: landscape) and (width < 44rem) {
  h1 { flex: 1; font-size: 1rem; }
  .tools { gap: 0; min-width: 0; }
  .tools .icon { flex: 0 1 auto; min-width: 2rem; padding-inline: 0; }
  .tools .book { flex: none; padding-inline: 0.2rem; font-size: 0.9rem; }
}

@variant large {
  header { display: grid; justify-content: start; gap: 0.6rem; }
  h1 { font-size: 2.7rem; }
  h1 span { display: block; font-size: 1.6rem; }
  .tools { margin-left: -0.5rem; }
}
