@import "stet/look";

@palette { color: #a3325a; gray: warm }

:root {
  --font-heading: "Iowan Old Style", "Palatino Linotype", Palatino, Georgia, "Liberation Serif", serif;
  --paper: light-dark(#faf5ef, #1b1718);
  --shelf: light-dark(#f1e8de, #241f20);
  --first: light-dark(#c8426b, #f283a6);
  --second: light-dark(#1c7c8c, #5cc3d2);
  --other: light-dark(#9b8f84, #8d8380);
}

body { background: var(--paper); }

/* Each lead has one color wherever they appear, and other viewpoints are gray. */
.tone-first { --tone: var(--first); }
.tone-second { --tone: var(--second); }
.tone-other { --tone: var(--other); }

.tone-first, .tone-second, .tone-other {
  --tone-ink: color-mix(in oklab, var(--tone) 72%, var(--foreground));
  --tone-soft: color-mix(in oklab, var(--tone) 14%, var(--card));
}

.app { display: grid; grid-template-columns: minmax(0, 1fr); }

/* With room enough, the arcs stay in sight and only the board scrolls. */
@media screen and (min-width: 60rem) and (min-height: 42rem) {
  .app { grid-template-rows: auto minmax(0, 1fr); height: 100dvh; }
}
