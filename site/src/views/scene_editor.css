.editor { width: min(27rem, 100vw); max-width: 100vw; }

/* The chart stays clear behind the sheet, so that a change can be watched. */
.editor::backdrop { background: rgb(40 20 20 / 10%); backdrop-filter: none; }

header { display: flex; align-items: center; gap: 0.25rem; }
h2 { flex: 1; margin: 0; outline: none; font: italic 600 1.25rem var(--font-heading); }
form { gap: 0.75rem; }
footer { justify-content: space-between; }
#scene-title { font: 600 1.1rem var(--font-heading); }
textarea { min-height: 4.5rem; }

.pair { display: grid; grid-template-columns: repeat(2, minmax(0, 1fr)); gap: 0.6rem; }
.field { display: grid; gap: 0.35rem; font-weight: 500; }
.segmented { display: flex; width: 100%; }
.segmented button { flex: 1; min-width: 0; overflow: hidden; }

.part-fields { display: grid; gap: 0.3rem; padding: 0.6rem 0.7rem; border-radius: 0.5rem; background: var(--tone-soft); overflow-wrap: anywhere; }
.part-fields p { display: flex; justify-content: space-between; margin: 0; color: var(--tone-ink); }
.part-fields input { accent-color: var(--tone); --primary: var(--tone); --ring: var(--tone); }
.part-fields [type="range"] { width: 100%; }
