.limit { display: grid; gap: 0.3rem; }
p { margin: 0; }
.backups { display: grid; gap: 0.6rem; margin-top: 1rem; }
.backups p { color: var(--muted-foreground); }
h3 { margin: 0; font: 600 1.1rem var(--font-heading); }
