header {
  position: sticky;
  top: 0;
  z-index: 2;
  padding: 0.45rem 0.6rem 0.35rem;
  border-radius: 0.4rem 0.4rem 0 0;
  background: inherit;
}

.heading { display: flex; align-items: center; margin-right: -0.4rem; }
h2, input { flex: 1; min-width: 0; margin: 0; font: 600 1.1rem/1.6rem var(--font-heading); }

/* A stage's name reads as a heading, and shows that it's a field when it's pointed at. */
input {
  height: auto;
  min-height: 0;
  margin-left: -0.3rem;
  padding: 0 0 0 0.25rem;
  border-color: transparent;
  background: none;
  box-shadow: none;
  text-overflow: ellipsis;
}

input:is(:hover, :focus) { border-color: var(--input); background: var(--card); }
.tally { margin: 0; color: var(--muted-foreground); font-size: 0.78rem; }
