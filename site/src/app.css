.page {
  position: relative;
  isolation: isolate;
  overflow: clip;
  color: var(--ink);
}

/* The wall fades into the dark behind the keys. */
.page::after {
  content: "";
  position: absolute;
  z-index: -1;
  inset: 0;
  background: linear-gradient(transparent 52dvh, #0c0b16 86dvh);
}

main {
  display: flex;
  flex-direction: column;
  align-items: center;
  height: 100dvh;
  min-height: 34rem;
  padding: 0.5rem 0.5rem 1rem;
}
