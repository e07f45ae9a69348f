.board {
  display: grid;
  grid-auto-flow: column;
  grid-auto-columns: minmax(12rem, 1fr);
  grid-template-rows: minmax(max-content, 1fr);
  gap: 0.5rem;
  overflow: auto;
  padding: 0 1rem 1rem;
  scroll-padding-top: 5rem;
}

.stage { display: flex; flex-direction: column; border-radius: 0.6rem; background: var(--shelf); }

.stage > header {
  position: sticky;
  top: 0;
  z-index: 2;
  padding: 0.45rem 0.6rem 0.35rem;
  border-radius: 0.6rem 0.6rem 0 0;
  background: inherit;
}

.aside { border: 1px dashed var(--input); background: var(--paper); }
.heading { display: flex; align-items: center; margin-right: -0.35rem; }
h2 { flex: 1; margin: 0; font: 600 1.1rem/1.6rem var(--font-heading); }
.tally { margin: 0; color: var(--muted-foreground); font-size: 0.78rem; }

.cards { flex: 1; align-content: start; gap: 0.55rem; min-height: 5rem; padding: 0.35rem 0.35rem 0.8rem; }

/* The rows and their handles are extra/sortable's. The card inside fills its row. */
.board :global(.sortable-row) { gap: 0; padding: 0; box-shadow: 0 1px 2px rgb(60 30 20 / 8%); }
.board :global(.sortable-row:not(.lifted)) { position: relative; }
.board :global(.sortable-row.lifted) { box-shadow: 0 8px 24px rgb(60 30 20 / 28%); }

.board :global(.sortable-handle) {
  position: absolute;
  inset: 22px auto auto 2px;
  z-index: 1;
  box-sizing: border-box;
  width: 26px;
  height: 40px;
  margin: 0;
  padding: 11px 7px;
  opacity: 0.55;
}

.board :global(.sortable-handle:is(:hover, :focus-visible)) { opacity: 1; }
