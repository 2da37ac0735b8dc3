/* Every panel is as tall as the keyboard's, so that the choir stays still when it changes. */
.panel {
  grid-area: panel;
  display: flex;
  flex-direction: column;
  align-items: center;
  justify-content: center;
  width: min(100%, 36rem);
  min-height: calc(3 * var(--key-height) + var(--advice-height) + 0.9rem);
  text-align: center;
}

h2 { margin: 0.4rem 0 0; color: var(--gold); font: clamp(1.2rem, 5 * var(--column), 1.55rem) var(--font-heading); }
p { margin: 0.4rem 0.5rem 0.8rem; font: 1.04rem/1.35 var(--font-heading); text-wrap: balance; }
b { display: block; color: var(--gold); font-size: 0.95em; font-weight: 400; }
button { min-height: 2.6rem; padding-inline: 1.1rem; }

/* A phone has no room for a second row, so a link's three buttons wrap their words instead. */
.row:has(> :nth-child(3)) {
  flex-wrap: nowrap;
  gap: 0.4rem;

  button { flex: 0 1 auto; padding: 0 clamp(0.6rem, 3 * var(--column), 1.1rem); line-height: 1.15; white-space: normal; }
}

.advice {
  display: grid;
  place-items: center;
  min-height: var(--advice-height);
  margin: 0;
  font: italic clamp(1rem, 4 * var(--column), 1.15rem)/1.2 var(--font-heading);
}

.advice.ready { color: var(--gold); }
.advice.urgent, .advice.refused { color: var(--alarm); }

@variant beside {
  .panel { place-self: end center; }
}

/* The smallest windows have room for a panel's words only in smaller type. */
@media (width < 23rem) and (height < 40rem), (width < 40rem) and (height < 26rem), (height < 23rem) {
  h2 { margin-top: 0.2rem; font-size: 1.05rem; }
  p, .advice { font-size: 0.9rem; line-height: 1.2; }
  p:not(.advice) { margin: 0.2rem 0 0.4rem; }
  .row { flex-wrap: nowrap; gap: 0.4rem; }
  button { padding-inline: 0.6rem; }
}
