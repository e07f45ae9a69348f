.totals { display: flex; flex-wrap: wrap; gap: 0.5rem; margin: 0; }
.totals div { flex: 1 1 14rem; padding: 0.5rem 0.8rem; border-radius: 0.5rem; background: var(--shelf); }
dt { color: var(--muted-foreground); font-size: 0.85rem; }
dd { margin: 0; font-weight: 600; }

h4 { margin: 1.1rem 0 0.35rem; font: 600 1rem var(--font-heading); }
ul { margin: 0; padding: 0; list-style: none; }
li { margin: 0; }
.new-flags ul { padding: 0.5rem 0.8rem; border-radius: 0.5rem; background: var(--destructive-soft); }
.unmentioned ul { columns: 14rem; color: var(--muted-foreground); }

/* Notes keep their line breaks. */
.text { white-space: pre-wrap; }

/* All nine columns of a new scene have to be in sight, so extra/data_table's cells may narrow. */
section :global(:is(th, td.wrap)) { min-width: 0; overflow-wrap: normal; white-space: normal; }
section :global(td.wrap:last-child) { overflow-wrap: anywhere; }
.new-scenes :global(td.wrap:last-child) { min-width: 7rem; }
