.paste {
  grid-template-rows: auto minmax(0, 1fr) auto;
  grid-template-columns: minmax(0, 1fr);
  width: min(62rem, 100vw - 1.5rem);
  max-width: none;
}

.paste[open] { display: grid; }
h2 { margin: 0 0 0.8rem; font: italic 600 1.25rem var(--font-heading); }
h3 { margin: 1.2rem 0 0.4rem; outline: none; font: 600 1.15rem var(--font-heading); }

/* When an outcome's heading is scrolled into view, this much of what follows it comes too. */
h3 { scroll-margin-bottom: 60dvh; }

/* The padding leaves room for a focus ring, and for a table's rows, which reach past its edges. */
.scroller { overflow-y: auto; margin: -0.25rem -1rem; padding: 0.25rem 1rem; overflow-wrap: anywhere; }

.entry { display: grid; grid-template-columns: minmax(0, 1fr); gap: 1rem; }
.box { display: grid; grid-template: auto 1fr auto / minmax(0, 1fr); gap: 0.4rem; }
.box button { justify-self: start; }
textarea, pre { font: 0.8rem/1.5 var(--font-mono, monospace); tab-size: 10; white-space: pre; }
textarea { min-height: 9rem; max-height: none; field-sizing: fixed; resize: none; text-overflow: clip; }
textarea:placeholder-shown { white-space: pre-wrap; }

.guide { display: grid; gap: 0.5rem; color: var(--muted-foreground); font-size: 0.85rem; }
.guide p, dl, dd, pre { margin: 0; }
dl { display: grid; grid-template-columns: fit-content(45%) 1fr; gap: 0.1rem 0.8rem; }
dt { color: var(--foreground); font-weight: 600; }
pre { overflow-x: auto; padding: 0.4rem 0.6rem; border-radius: 0.4rem; background: var(--shelf); }

.mistakes {
  margin: 0;
  padding: 0.5rem 0.8rem;
  border-radius: 0.5rem;
  background: var(--destructive-soft);
  list-style: none;
}

footer { align-items: center; }
footer p { flex: 1; margin: 0; color: var(--muted-foreground); }

@media (min-width: 48rem) {
  .entry { grid-template-columns: minmax(0, 1fr) 22rem; }
  h3 { scroll-margin-bottom: 10rem; }
}
