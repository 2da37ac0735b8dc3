.dome {
  grid-area: dome;
  display: flex;
  flex-direction: column;
  flex: 1 0 5rem;
  width: 100%;
  pointer-events: none;
}

.vault { position: relative; z-index: -1; flex: 1; }
svg { position: absolute; inset: 0; width: 100%; height: 100%; overflow: visible; }

/* The page sets these colors by the hour. */
stop, .wall, .stars { transition: stop-color 4s, fill 4s, opacity 4s; }
.lit { stop-color: var(--stone); }
.shaded { stop-color: color-mix(in srgb, var(--stone) 42%, #0b0a16); }
.unlit { stop-color: color-mix(in srgb, var(--stone) 18%, #0b0a16); }
.zenith { stop-color: var(--zenith); }
.horizon { stop-color: var(--horizon); }
.wall { fill: color-mix(in srgb, var(--stone) 13%, #0b0a16); }
.stars { fill: #fff8e6; opacity: var(--starlight); }

.coffers { fill: rgb(4 3 14 / 0.17); stroke: rgb(255 235 210 / 0.055); stroke-linejoin: round; }
.niche { stroke: rgb(255 235 210 / 0.05); stroke-width: 5; }
.rim { fill: rgb(255 235 210 / 0.1); stroke: rgb(240 195 110 / 0.45); stroke-width: 1.5; }
.cornice { fill: none; stroke: #2c2533; stroke-width: 16; }
.dentils { fill: none; stroke: rgb(240 195 110 / 0.2); stroke-width: 6; stroke-dasharray: 6 7; }

.echo {
  fill: #e3eeff;
  font: italic 42px var(--font-heading);
  text-anchor: middle;
  transition: translate 1.6s ease-in-out, opacity 1.6s;
  animation: rise 1.5s ease-out;
}

.turns { font: 600 18px var(--font-sans); }
.drift { animation: drift 7s ease-in-out infinite; }
.ripple { fill: none; stroke: var(--echo); opacity: 0; animation: ripple 4s ease-out infinite; }

/* Each hour is announced as it begins. */
.herald {
  width: fit-content;
  margin: 0.3rem auto;
  padding: 0.4rem 1.2rem;
  border-radius: 2rem;
  background: rgb(10 8 22 / 0.8);
  font: italic 1.1rem var(--font-heading);
  animation: herald 0.8s;
}

.herald b { color: var(--gold); font-weight: 400; }

@keyframes herald { from { opacity: 0; } }
@keyframes rise { from { translate: 320px 440px; opacity: 0; } }
@keyframes drift { 50% { translate: 5px -6px; } }
@keyframes ripple { 0% { scale: 0.55; } 25% { opacity: 0.4; } 100% { scale: 1.2; opacity: 0; } }

@media (width < 34rem), (height < 36rem), (width < 66rem) and (height < 54rem) {
  /* No echo floats as high as the oculus, so a short dome gives that up before its echoes shrink. */
  svg { top: auto; height: 130%; }
  .echo { font-size: 50px; }
  .turns { font-size: 26px; translate: 5px 2px; }
  .herald { margin-block: 0.2rem 0; padding: 0.1rem 0.8rem; font-size: 0.9rem; }
}

/* A toast has the room that the banner would. */
@media (width < 34rem) {
  :global(.page:has(.toast)) .herald { display: none; }
}

/* In a short window, so has an anthem's result. */
@media (orientation: portrait) and (height < 44rem) { :global(.finished) .herald { display: none; } }
@variant short-large { :global(.finished) .herald { display: none; } }

@variant beside {
  .dome { padding-top: var(--toast-room); }
}

/* A large dome has room for the banner above its echoes. */
@variant large {
  [role="status"] { height: 0; }
}
