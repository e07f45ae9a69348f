@import "stet/look";

@palette { color: #a3325a; gray: warm }

:root {
  --font-heading: "Iowan Old Style", "Palatino Linotype", Palatino, Georgia, "Liberation Serif", serif;
  --paper: light-dark(#faf5ef, #131011);
  --shelf: light-dark(#f1e8de, #1d191a);
  --card: light-dark(#fff, #292425);
  --border: light-dark(#e6dfd8, #3d3637);
  --first: light-dark(#c8426b, #f283a6);
  --second: light-dark(#1c7c8c, #5cc3d2);
  --other: light-dark(#9b8f84, #8d8380);
  --longest-name: 17em;  /* Room for 16 of the widest letters. */
}

html, body { background: var(--paper); }

/* Each lead has one color wherever they appear, and other viewpoints are gray. */
.tone-first { --tone: var(--first); }
.tone-second { --tone: var(--second); }
.tone-other { --tone: var(--other); }

.tone-first, .tone-second, .tone-other {
  --tone-ink: color-mix(in oklab, var(--tone) 72%, var(--foreground));
  --tone-soft: color-mix(in oklab, var(--tone) 14%, var(--card));
}

/* The two kinds of lull differ in pattern as well as in color, since they often overlap. */
.lull-apart { --lull: light-dark(#8a5a00, #f0c062); --lull-fill: rgb(240 175 50 / 22%); }

.lull-still {
  --lull: light-dark(#5b5480, #bcb4ea);
  --lull-fill: repeating-linear-gradient(135deg, rgb(125 112 190 / 30%) 0 1.5px, transparent 1.5px 6px);
}

.panel {
  min-width: 0;
  padding: 0.6rem 0.8rem;
  border: 1px solid var(--border);
  border-radius: 0.6rem;
  background: var(--card);
}

.panel h2 { margin: 0; font: 600 1.05rem/1.4 var(--font-heading); }

.overview {
  display: grid;
  grid-template-columns: minmax(0, 1fr);
  gap: 0.5rem;
  padding: 0 1rem 0.6rem;
}

.app { display: grid; grid-template-columns: minmax(0, 1fr); }

/* On a phone the board comes straight after the chart, and the other panels below it. */
@media (width < 36rem) {
  .overview { display: contents; }
  .overview > * { margin: 0 1rem 0.6rem; }
  .overview > :not(:first-child) { order: 1; }
}

@media (min-width: 36rem) {
  .overview { grid-template-columns: 1fr 1fr; }
  .overview > :first-child { grid-column: span 2; }
}

@media (min-width: 60rem) {
  .overview {
    grid-template-columns: minmax(0, 1fr) clamp(13rem, 20vw, 22rem) clamp(12rem, 16vw, 18rem);
    grid-template-rows: minmax(0, 1fr);
  }

  .overview > :first-child { grid-column: auto; }
}

/* The shares widen to show the leads' names whole. */
@media (min-width: 1280px) {
  .overview {
    grid-template-columns:
      minmax(0, 1fr) clamp(13rem, 20vw, 22rem) minmax(clamp(12rem, 16vw, 18rem), max-content);
  }
}

/* With room enough, the arcs stay in sight and only the board scrolls. */
@media screen and (min-width: 60rem) and (min-height: 42rem) {
  .app { grid-template-rows: auto clamp(16.5rem, 35dvh, 24rem) minmax(0, 1fr); height: 100dvh; }
}

/* A printed dialog only covers the page, which would leave the set-aside cards under the outline. */
@media print {
  .app:has(.outline) > :not(.outline, :has(.outline)) { display: none; }
}

/* A question's list has a line for each item. A long one scrolls, between the title and the buttons. */
[role="alertdialog"] > p {
  overflow-y: auto;
  max-height: 50dvh;
  overflow-wrap: anywhere;
  white-space: pre-line;
}

/* A toast may quote whatever the author typed. */
.toast { overflow-wrap: anywhere; }

/* In its usual corner, a toast would cover a scene list's "Apply". */
.pasting .toasts { --toasts-inset: 1rem 1rem auto auto; }

/* The sheets for a scene and for the book. The chart stays clear behind them, to be watched. */
.side-sheet { width: min(27rem, 100vw); max-width: 100vw; }
.side-sheet::backdrop { background: rgb(40 20 20 / 8%); backdrop-filter: none; }
.side-sheet h2 { margin: 0; font: italic 600 1.25rem var(--font-heading); }
.side-sheet form { gap: 0.75rem; }
.side-sheet [type="range"] { width: 100%; }
.pair { display: grid; grid-template-columns: repeat(2, minmax(0, 1fr)); gap: 0.6rem; }

.lead-fields {
  display: grid;
  gap: 0.3rem;
  padding: 0.6rem 0.7rem;
  border-radius: 0.5rem;
  background: var(--tone-soft);
  overflow-wrap: anywhere;
}

.lead-fields p { display: flex; justify-content: space-between; margin: 0; color: var(--tone-ink); }
.lead-fields input { accent-color: var(--tone); --ring: var(--tone); }
