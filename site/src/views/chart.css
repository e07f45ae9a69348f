.chart { display: flex; flex-direction: column; gap: 0.3rem; }

@media (width < 60rem) {
  .chart { min-height: 19rem; }
}

header {
  display: flex;
  flex-wrap: wrap;
  align-items: baseline;
  justify-content: space-between;
  gap: 0 1rem;
}

.nothing {
  margin: auto;
  color: var(--muted-foreground);
  font: italic 1.05rem var(--font-heading);
  text-align: center;
}

.legend {
  display: flex;
  flex-wrap: wrap;
  gap: 0 0.75rem;
  margin: 0;
  padding: 0;
  font-size: 0.75rem;
  list-style: none;
}

.legend li { display: flex; align-items: center; gap: 0.3rem; margin: 0; }
.line { width: 1rem; border-top: 3px solid var(--tone); }
.tone-second .line { border-top-style: dotted; }

.swatch {
  width: 0.8rem;
  height: 0.8rem;
  border: 1px solid var(--lull);
  border-radius: 2px;
  background: var(--lull-fill);
}

.told, .present {
  height: 0.55rem;
  border: 0;
  background: linear-gradient(var(--first) 50%, var(--second) 50%);
}

.present { opacity: 0.3; }

/* Each row of the frame spans the whole book, and places its boxes by percentages. The column
   before them is as wide as the lanes' names. */
.frame {
  position: relative;
  display: grid;
  flex: 1;
  grid-template-columns: minmax(2.3rem, max-content) minmax(0, 1fr);
  grid-template-rows: 1.15rem minmax(5rem, 1fr) 0.7rem 0.7rem 1rem;
  gap: 3px 0.4rem;
  margin-right: 0.6rem;
  color: var(--muted-foreground);
  font-size: 0.7rem;
}

.frame > div { position: relative; grid-column: 2; }
.frame > div > * { position: absolute; }

.frame > div > div:not(.level) {
  top: 0;
  bottom: 0;
  overflow: hidden;
  white-space: nowrap;
  text-overflow: ellipsis;
}

.stages div {
  padding-left: 0.3rem;
  border-left: 1px solid var(--input);
  font: italic 0.82rem/1.15rem var(--font-heading);
}

.band {
  padding: 0.15rem 0.3rem;
  background: var(--lull-fill);
  color: var(--lull);
  font-weight: 600;
}

.band { container-type: inline-size; }

@container (width < 2.2rem) {
  .band span { display: none; }
}

.band.lull-still { padding-top: 1.05rem; }

.level { width: 100%; border-top: 1px solid var(--border); }
.level.zero { border-color: var(--input); }
.level span { position: absolute; top: -0.35rem; right: calc(100% + 0.4rem); line-height: 0.7rem; }

/* The lowest level's label may hang this far below the plot. */
.plot { margin-bottom: 0.35rem; }

svg { width: 100%; height: 100%; overflow: visible; }
.wash { fill: var(--tone); opacity: 0.07; }

.arc {
  fill: none;
  stroke: var(--tone);
  stroke-width: 2.5;
  stroke-linecap: round;
  vector-effect: non-scaling-stroke;
}

.tone-second .arc { stroke-dasharray: 6 4; }
.dot { width: 6px; height: 6px; margin: -3px; border-radius: 50%; background: var(--tone); }
.crowded .dot { display: none; }

.lane-name {
  grid-column: 1;
  justify-self: end;
  max-width: 2.9rem;
  margin-left: -0.6rem;
  overflow-x: clip;
  color: var(--tone-ink);
  line-height: 0.7rem;
  text-overflow: ellipsis;
  white-space: nowrap;
}

@media (min-width: 1280px) {
  .lane-name { max-width: var(--longest-name); margin-left: 0; }
}

.lane div { border-right: 1px solid var(--card); border-radius: 2px; background: var(--tone); }
.lane .appears { opacity: 0.3; }

.axis span { translate: -50%; }

.frame > .slices { position: absolute; inset: 1.3rem 0 1.1rem; }
.slice { cursor: pointer; }

.slice:is(:hover, .current) {
  border-radius: 3px;
  background: color-mix(in oklab, var(--foreground) 9%, transparent);
}
