.scene {
  display: grid;
  flex: 1;
  gap: 0.15rem;
  min-width: 0;
  padding: 0.4rem 0.4rem 0.45rem 1.75rem;
  border-radius: inherit;
  box-shadow: inset 3px 0 var(--tone);
  font-size: 0.75rem;
  overflow-wrap: anywhere;
}

h3 { margin: 0; font: 600 0.95rem/1.2 var(--font-heading); text-wrap: wrap; }
p { margin: 0; }

/* The title is a button for the keyboard's sake. A press goes through it, so that it can start a drag. */
.title {
  display: block;
  padding: 0;
  font: inherit;
  text-align: start;
  pointer-events: none;
  scroll-margin: 4rem 2rem;
}

.scene:hover .title { color: var(--primary-text); }
.title:focus { outline: none; }
.scene:has(.title:focus) { outline: 2px solid var(--ring); }

/* The number has a gutter of its own, so that renumbering never changes a card's height. */
.ordinal {
  position: absolute;
  left: 3px;
  width: 1.4rem;
  color: var(--muted-foreground);
  font: 600 0.7rem/1.15rem var(--font-sans);
  text-align: center;
}

.facts, .cast { color: var(--muted-foreground); }
.teller { color: var(--tone-ink); }

.parts { display: flex; flex-wrap: wrap; align-items: center; gap: 0.25rem; }

.part {
  padding: 0 0.4rem;
  border: 1px solid transparent;
  border-radius: 1rem;
  background: var(--tone-soft);
  color: var(--tone-ink);
}

.part.absent { border: 1px dashed var(--input); background: none; }
.part.absent .who { color: var(--muted-foreground); text-decoration: line-through; }
.marks { display: flex; gap: 0.2rem; margin-inline-start: auto; }
.marks:empty { display: none; }
.mark { display: flex; color: var(--muted-foreground); font-size: 0.65rem; }

.flag {
  display: flex;
  gap: 0.3rem;
  margin-top: 0.15rem;
  padding: 0.25rem 0.35rem;
  border-radius: 0.3rem;
  background: var(--destructive-soft);
  color: var(--destructive);
  line-height: 1.25;
  text-wrap: wrap;
}

.flag :global(svg) { flex: none; }

/* While a card is carried, its tag gives the verdict. */
:global(.lifted) .flag { opacity: 0.3; }

.lull {
  position: absolute;
  inset: 0 auto 0 3px;
  width: 1.3rem;
  background: var(--lull-fill);
  pointer-events: none;
}
