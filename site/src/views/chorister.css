/* A singer's button sets --vigor, from 1 with full breath down to 0, and the colors of the book. */
svg { width: 100%; height: auto; overflow: visible; }

.cloth { stop-color: color-mix(in srgb, var(--voice) 78%, #1a1428); }
.shadow { stop-color: color-mix(in srgb, var(--voice) 28%, #120e20); }
.robe { filter: saturate(calc(0.15 + 0.85 * var(--vigor))); transition: filter 1s; }
.folds { stroke: rgb(8 5 20 / 0.25); stroke-width: 2; stroke-linecap: round; }
.collar { fill: #efe4d0; }
.skin { fill: var(--skin); }
.hair { fill: var(--hair); }
.eyes { fill: none; stroke: #24130f; stroke-width: 1.4; stroke-linecap: round; }

.halo {
  fill: color-mix(in srgb, var(--voice) 20%, transparent);
  stroke: var(--voice);
  stroke-width: 0.8;
  opacity: var(--vigor);
  transition: opacity 1s;
}

.head {
  transform-origin: 60px 56px;
  translate: 0 calc(5px * (1 - var(--vigor)));
  rotate: calc(var(--lean) * (1.15 - var(--vigor)));
  transition: translate 1s, rotate 1s;
}

.mouth { fill: #3b1418; transition: rx 0.5s, ry 0.5s; }
.cover { fill: var(--cover); filter: drop-shadow(0 0 7px var(--glow)); transition: fill 0.2s; }
.leaf { fill: var(--leaf); transition: fill 0.2s; }

.letter {
  fill: var(--letter);
  font: 700 52px var(--font-heading);
  text-anchor: middle;
}

/* The choir shines once it has finished an anthem. */
:global(.finished) .halo { fill: rgb(240 195 110 / 0.35); stroke: var(--gold); }

/* On a small phone, the singers make room for the goals along with a notice or a toast. */
@media (width < 34rem) and (height < 44rem) {
  :global(.page:has(.anthem):has(.toast, .notices [role])) svg { width: 3.1rem; }
}
