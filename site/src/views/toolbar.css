.toolbar {
  display: flex;
  flex-wrap: wrap;
  align-items: center;
  gap: 0.25rem 0.75rem;
  padding: 0.6rem 1rem;
}

.emblem { display: flex; color: var(--first); }
.emblem :global(svg) { width: 1.7rem; height: 1.7rem; stroke-width: 1.5; }

hgroup {
  display: flex;
  flex: 1 1 14rem;
  flex-wrap: wrap;
  align-items: baseline;
  gap: 0 0.9rem;
  min-width: 0;
}

h1 { margin: 0; font-size: 1.5rem; font-style: italic; font-weight: 600; overflow-wrap: anywhere; }
.summary { margin: 0; color: var(--muted-foreground); overflow-wrap: anywhere; }
.actions { display: flex; flex-wrap: wrap; gap: 0.25rem; margin-inline-start: auto; }
