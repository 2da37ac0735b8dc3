@import "stet/look";

/* Tailwind turns the variants below into plain media queries. The page uses none of its classes,
   and leaves out its theme and base styles. */
@import "tailwindcss/utilities";

/*
 * Every window has one of three layouts.
 *
 *   stacked  The dome, the choir, the keys and the written song are in one column. It's for any
 *            window that gets neither of the others, such as an upright phone.
 *   beside   The choir is on the left and the keys are on the right, with the written song below.
 *            It's for a wide window that's too short to stack them, such as a phone held sideways.
 *   large    The title and the hours are on the left of the stage, and the written song is on its
 *            right. It's for a window that's both wide and tall.
 *
 * A sheet's plain rules are for the stacked layout, and `@variant large { … }` changes them for
 * that one. A size that matters to just one part is in that part's sheet, as a plain `@media`.
 * test/layout.py reads the sizes from all of the sheets, so write them in rem.
 */
@custom-variant beside (@media (orientation: landscape) and ((height < 36rem) or ((width < 66rem) and (height < 44rem))));
@custom-variant large (@media (width >= 66rem) and (height >= 36rem));

/* The tighter windows of those two layouts, in which some parts give up a little. */
@custom-variant narrow-beside { @variant beside { @media (width < 66rem) { @slot; } } }
@custom-variant short-large { @variant large { @media (height < 44rem) { @slot; } } }

/* Any window that isn't large. */
@custom-variant small { @media (width < 66rem), (height < 36rem) { @slot; } }

/* A phone's keys are narrow, whichever way up it's held. */
@custom-variant narrow-keys {
  @media (width < 34rem) { @slot; }
  @variant narrow-beside { @slot; }
}

@palette { color: #e9b860; gray: cool }

:root {
  --font-heading: "Iowan Old Style", "Palatino Linotype", Palatino, Georgia, "Liberation Serif", serif;
  --ink: #f4ead8;
  --faint: #b3abb4;
  --gold: #f0c36e;
  --echo: #b4d3ff;
  --alarm: #ff9d8a;
  --pane: rgb(10 8 22 / 0.62);
  /* A hundredth of the width that the keys and the text around them have. */
  --column: 1vw;
  --key-height: clamp(2.3rem, 5.4vh, 3rem);
  --advice-height: 3.3rem;
  --singer-width: clamp(5rem, 15vh, 10.5rem);
  --toast-height: 2.5rem;
  --toast-room: 0rem;

  /* A high-contrast theme would empty the breath meters, and put dark buttons on the dark dome. */
  forced-color-adjust: none;
}

body { background: #0c0b16; color: var(--ink); }

dialog, .toast { background: #1a162c; color: var(--ink); }

/* Toasts keep clear of the keys. On a large screen, they're in the written song's column. */
.toasts { width: 14.5rem; }

/* On a small one they're at the top, where the page makes room for two, or for one and a notice. */
@variant small {
  .toasts { --toasts-inset: 0 auto auto 0.6rem; width: min(100% - 1.2rem, 26rem); }

  .toast {
    align-items: center;
    min-height: calc(var(--toast-height) - 4px);
    margin: 4px 0 0;
    padding-block: 0;
    font: 0.8rem/1.15 var(--font-sans);
  }

  .toast:nth-last-child(n + 3), .page:has(.notices [role]) .toast:not(:last-child) { display: none; }
  .page:has(.toast) { --toast-room: var(--toast-height); }
  .page:has(.toast + .toast):not(:has(.notices [role])) { --toast-room: calc(2 * var(--toast-height)); }
}

/* A small phone held upright, or a window of that height. */
@media (orientation: portrait) and (height < 40rem) {
  :root { --advice-height: 2.6rem; --singer-width: 4.2rem; }
}

@variant beside {
  :root {
    --column: 0.5vw;
    --key-height: clamp(2.1rem, 25vh - 2.9rem, 3rem);
    --advice-height: clamp(2.6rem, 13vh, 3.3rem);
    --singer-width: clamp(5rem, 20vh, 10.5rem);
  }

  .toasts { width: 45%; }
}

/* Each voice has one color, wherever it's drawn. */
.bass { --voice: #8f9dff; }
.tenor { --voice: #5fd0b5; }
.alto { --voice: #f2b45c; }
.soprano { --voice: #f58fb0; }

/* The light in the dome follows the hour. */
.vespers { --stone: #96605c; --zenith: #4b3f8c; --horizon: #f5a06e; --starlight: 0.35; }
.compline { --stone: #61508f; --zenith: #1c1b55; --horizon: #8f74c9; --starlight: 0.85; }
.nocturn { --stone: #34477f; --zenith: #060a26; --horizon: #33509e; --starlight: 1; }
.matins { --stone: #31646f; --zenith: #07182f; --horizon: #3f93a3; --starlight: 0.9; }
.lauds { --stone: #80688a; --zenith: #3d5fa3; --horizon: #f3b4bd; --starlight: 0.25; }
.dawn { --stone: #c2924f; --zenith: #8cc4f0; --horizon: #fff0bd; --starlight: 0; }

@media (prefers-reduced-motion: reduce) {
  * { animation: none !important; transition: none !important; }
}
