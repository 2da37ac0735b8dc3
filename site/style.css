@import "stet/look";

@palette { color: #e9b860; gray: cool }

:root {
  --font-heading: "Iowan Old Style", "Palatino Linotype", Palatino, Georgia, "Liberation Serif", serif;
  --ink: #f4ead8;
  --faint: #b3abb4;
  --gold: #f0c36e;
  --echo: #b4d3ff;
  --alarm: #ff9d8a;
  --key-height: clamp(2.3rem, 5.4vh, 3rem);
  --singer-width: clamp(5rem, 15vh, 10.5rem);
}

body { background: #0c0b16; color: var(--ink); }

/* Each voice has one color, wherever it's drawn. */
.bass { --voice: #8f9dff; }
.tenor { --voice: #5fd0b5; }
.alto { --voice: #f2b45c; }
.soprano { --voice: #f58fb0; }
