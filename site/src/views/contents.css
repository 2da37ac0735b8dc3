header { display: flex; align-items: center; justify-content: space-between; margin: 0; }
h2 { margin: 0; outline: none; font: 1.6rem var(--font-heading); }
p { margin: 0.5rem 0; color: var(--faint); font: 1rem/1.3 var(--font-heading); }

.row-link { display: flex; align-items: baseline; gap: 0.4rem; font: 1.05rem var(--font-heading); text-align: left; }
.row-link small { flex: none; width: 1.1rem; color: var(--faint); font-size: 0.75rem; text-align: right; }
button[aria-current="true"], .at-par { color: var(--gold); }
.close { margin-top: 0.8rem; }

/* The table is on the dialog's own paper. */
.pages { --row-background: transparent; }
.pages :global(:is(div, table, thead, th)) { background: none; }

@media (width < 34rem) {
  .row-link { font-size: 0.92rem; }
  .pages :global(:is(th, td)) { padding-inline: 0.2rem; }
}
