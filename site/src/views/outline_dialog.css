.outline { width: min(44rem, 100vw - 1.5rem); max-width: none; }
.buttons { display: flex; flex-wrap: wrap; gap: 0.4rem; }
.buttons .end { margin-inline-start: auto; }

article { font-family: var(--font-heading); overflow-wrap: anywhere; }
h2 { margin: 0.5rem 0 0; font: italic 600 1.9rem/1.2 var(--font-heading); text-align: center; }
.byline { margin: 0.3rem 0 0; color: var(--muted-foreground); font-size: 1rem; text-align: center; }

h3 {
  margin: 1.6rem 0 0;
  border-bottom: 1px solid var(--border);
  color: var(--primary-text);
  font: 600 1.3rem/1.6 var(--font-heading);
  break-after: avoid;
}

.entry { margin-top: 0.9rem; break-inside: avoid; }
h4 { margin: 0; font: 600 1.08rem/1.4 var(--font-heading); }

ul {
  margin: 0;
  padding: 0;
  color: var(--muted-foreground);
  font: 0.82rem/1.5 var(--font-sans);
  list-style: none;
}

li { margin: 0; }

blockquote {
  margin: 0.3rem 0 0;
  padding-left: 0.7rem;
  border-left: 2px solid var(--border);
  font-size: 1rem;
  font-style: italic;
  white-space: pre-wrap;
}

@media screen {
  article { overflow-y: auto; max-height: calc(100dvh - 12rem); padding: 0 0.5rem 1rem; }
}

@media print {
  .buttons { display: none; }
}
