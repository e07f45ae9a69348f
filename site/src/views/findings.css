/* Its height ignores its list, which changes during a drag and would push the board about. */
.findings { display: flex; flex-direction: column; gap: 0.35rem; min-height: 14rem; contain: size; }
.badge { font-family: var(--font-sans); vertical-align: 0.1em; }

ul {
  display: grid;
  gap: 0.3rem;
  align-content: start;
  overflow-y: auto;
  margin: 0 -0.3rem;
  padding: 0.15rem;
  list-style: none;
}

li { position: relative; margin: 0; }
.unready { --lull: var(--destructive); --lull-fill: var(--destructive); }

li::before {
  content: "";
  position: absolute;
  inset: 0.3rem auto 0.3rem 0.15rem;
  width: 0.45rem;
  border: 1px solid var(--lull);
  border-radius: 2px;
  background: var(--lull-fill);
}

button {
  display: grid;
  justify-content: start;
  gap: 0.1rem;
  width: 100%;
  padding: 0.2rem 0.2rem 0.2rem 1.05rem;
  font-size: 0.78rem;
  line-height: 1.3;
  text-align: start;
  overflow-wrap: anywhere;
}

button:hover { background: var(--muted); }
strong { color: var(--lull); }
button span { color: var(--muted-foreground); }

.all-clear {
  display: grid;
  justify-items: center;
  gap: 0.4rem;
  margin: auto 0;
  color: var(--muted-foreground);
  text-align: center;
}

.all-clear :global(svg) { width: 1.8rem; height: 1.8rem; color: var(--first); }
