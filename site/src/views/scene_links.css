.field { display: grid; grid-template-columns: minmax(0, 1fr); gap: 0.35rem; }
.sets-up { color: var(--muted-foreground); }
.not-linked { color: var(--destructive); overflow-wrap: anywhere; }
