header { display: flex; align-items: center; gap: 0.25rem; }
h2 { flex: 1; outline: none; }
#scene-title { font: 600 1.1rem var(--font-heading); }
textarea { min-height: 4.5rem; }

.field { display: grid; grid-template-columns: minmax(0, 1fr); gap: 0.35rem; font-weight: 500; }
.segmented { display: flex; width: 100%; }
.segmented button { flex: 1; min-width: 0; overflow: hidden; }
.standing { margin: 0; color: var(--muted-foreground); overflow-wrap: anywhere; }
