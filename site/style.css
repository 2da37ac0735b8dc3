@import "stet/look";

@palette { color: #e9b860; gray: cool }

:root {
  --font-heading: "Iowan Old Style", "Palatino Linotype", Palatino, Georgia, "Liberation Serif", serif;
  --ink: #f4ead8;
  --faint: #b3abb4;
  --gold: #f0c36e;
  --echo: #b4d3ff;
  --alarm: #ff9d8a;
  --pane: rgb(10 8 22 / 0.62);
  --key-height: clamp(2.3rem, 5.4vh, 3rem);
  --singer-width: clamp(5rem, 15vh, 10.5rem);

  /* A high-contrast theme would empty the breath meters, and put dark buttons on the dark dome. */
  forced-color-adjust: none;
}

body { background: #0c0b16; color: var(--ink); }

dialog, .toast { background: #1a162c; color: var(--ink); }

/* Each voice has one color, wherever it's drawn. */
.bass { --voice: #8f9dff; }
.tenor { --voice: #5fd0b5; }
.alto { --voice: #f2b45c; }
.soprano { --voice: #f58fb0; }

/* The light in the dome follows the hour. */
.vespers { --stone: #96605c; --zenith: #4b3f8c; --horizon: #f5a06e; --starlight: 0.35; }
.compline { --stone: #61508f; --zenith: #1c1b55; --horizon: #8f74c9; --starlight: 0.85; }
.nocturn { --stone: #34477f; --zenith: #060a26; --horizon: #33509e; --starlight: 1; }
.matins { --stone: #31646f; --zenith: #07182f; --horizon: #3f93a3; --starlight: 0.9; }
.lauds { --stone: #80688a; --zenith: #3d5fa3; --horizon: #f3b4bd; --starlight: 0.25; }
.dawn { --stone: #c2924f; --zenith: #8cc4f0; --horizon: #fff0bd; --starlight: 0; }

@media (prefers-reduced-motion: reduce) {
  * { animation: none !important; transition: none !important; }
}
