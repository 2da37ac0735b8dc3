.finale { grid-area: finale; }

.result {
  position: relative;
  z-index: 2;
  display: flex;
  align-items: center;
  gap: 0.6em;
  width: fit-content;
  margin: 0.2rem auto 0;
  padding: 0.1em 0.7em;
  border: 1px solid var(--gold);
  border-radius: 2rem;
  background: rgb(36 23 5 / 0.88);
  box-shadow: 0 0 1.2em rgb(240 195 110 / 0.5);
  color: #ffe3a6;
  font: clamp(0.85rem, 3.7 * var(--column), 1.05rem)/1.2 var(--font-heading);
  text-align: center;
  animation: proclaim 1.6s ease-out;
}

/* The light passes over the game once, and is never in the way of a press. */
.sparks {
  position: fixed;
  z-index: 1;
  inset: 0;
  overflow: clip;
  background: radial-gradient(at 50% 0, rgb(255 220 140 / 0.5), transparent 70%);
  opacity: 0;
  pointer-events: none;
  animation: bloom 6s;
}

i {
  position: absolute;
  top: 70%;
  width: 14px;
  height: 14px;
  background: #ffe3a6;
  clip-path: polygon(50% 0, 60% 40%, 100% 50%, 60% 60%, 50% 100%, 40% 60%, 0 50%, 40% 40%);
  opacity: 0;
  animation: ascend ease-out;
}

@keyframes proclaim { from { scale: 0.6; opacity: 0; } 40% { scale: 1.06; box-shadow: 0 0 4em 1em rgb(240 195 110 / 0.8); } }
@keyframes bloom { 12%, 60% { opacity: 1; } }
@keyframes ascend { 15%, 70% { opacity: 1; } to { top: 15%; rotate: 180deg; } }

/* A narrow result has no room for its sparkles. */
@media (width < 27rem) { .result :global(svg) { display: none; } }
@variant narrow-beside { .result :global(svg) { display: none; } }

@variant large {
  .result { margin-block: 0.6rem 0.4rem; padding-block: 0.3em; font-size: clamp(1.2rem, 1.9vw, 1.7rem); }
}

/* A short dome can't spare any height, but has room for this above its echoes. */
@variant short-large {
  .finale { height: 0; }
  .result { margin-block: 0.3rem 0; padding-block: 0.15em; font-size: 1.1rem; }
}
