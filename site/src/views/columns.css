.board {
  --card-gap: 0.55rem;
  position: relative;
  display: grid;
  grid-auto-flow: column;
  grid-auto-columns: minmax(12rem, 1fr);
  grid-template-rows: minmax(max-content, 1fr);
  gap: 0.5rem;
  overflow: auto;
  padding: 0 1rem 1rem;
  scroll-padding-top: 5rem;
}

.stage {
  position: relative;
  display: flex;
  flex-direction: column;
  border-radius: 0.4rem;
  background: var(--shelf);
}

.aside { border: 1px dashed var(--input); background: var(--paper); }

/* A hint lies over its empty column, all of which still takes a card. */
.hint {
  position: absolute;
  inset: 4.6rem 0.6rem auto;
  margin: 0;
  color: var(--muted-foreground);
  font-size: 0.8rem;
  text-align: center;
}

p.hint { pointer-events: none; }
button.hint { height: 3.5rem; border: 1px dashed var(--input); }

.cards {
  flex: 1;
  align-content: start;
  gap: var(--card-gap);
  min-height: 5rem;
  padding: 0.35rem 0.35rem 0.8rem;
}

/* The rows and their handles are extra/sortable's. The card inside fills its row. */
.board :global(.sortable-row) { gap: 0; padding: 0; box-shadow: 0 1px 2px rgb(60 30 20 / 8%); }
.board :global(.sortable-row:not(.lifted)) { position: relative; }
.board :global(.sortable-row.lifted) { box-shadow: 0 8px 24px rgb(60 30 20 / 28%); }

.board :global(.sortable-handle) {
  position: absolute;
  inset: 22px auto auto 2px;
  z-index: 1;
  box-sizing: border-box;
  width: 26px;
  height: 40px;
  margin: 0;
  padding: 11px 7px;
  opacity: 0.55;
}

.board :global(.sortable-handle:is(:hover, :focus-visible)) { opacity: 1; }
