.help { width: min(34rem, 100vw - 1.5rem); max-width: none; }
h2 { outline: none; font: italic 600 1.4rem var(--font-heading); }
p { margin: 0.7rem 0; color: inherit; }
