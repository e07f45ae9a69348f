.notice, .offer {
  display: flex;
  flex-wrap: wrap;
  align-items: center;
  gap: 0.3rem 1rem;
  margin: 0 1rem 0.5rem;
  padding: 0.3rem 0.4rem 0.3rem 0.8rem;
  border-radius: 0.6rem;
  background: var(--shelf);
}

.trouble { background: var(--destructive-soft); }
span { flex: 1 1 20rem; }
button { border: 1px solid var(--input); background: var(--card); }
