.balance { display: flex; flex-direction: column; font-size: 0.78rem; }

h3 {
  margin: 0.6rem 0 0.15rem;
  color: var(--muted-foreground);
  font-size: 0.68rem;
  font-weight: 600;
  letter-spacing: 0.06em;
  text-transform: uppercase;
}

dl {
  display: grid;
  flex: 1;
  grid-template-columns: minmax(3.7rem, max-content) minmax(3.7rem, 1fr);
  align-content: space-around;
  gap: 0.2rem 0.3rem;
  margin: 0;
}

dl > div {
  display: grid;
  grid-column: span 2;
  grid-template-columns: subgrid;
  align-items: center;
  gap: 0.3rem;
}

dt {
  overflow: hidden;
  max-width: var(--longest-name);
  color: var(--foreground);
  text-overflow: ellipsis;
  white-space: nowrap;
}

dd {
  display: grid;
  grid-template-columns: 1fr 2.2rem;
  align-items: center;
  margin: 0;
  font-variant-numeric: tabular-nums;
  text-align: end;
}

/* Where the panel can widen for a name, it does so before a bar gets shorter than this. */
@media (min-width: 1280px) {
  .track { min-width: 4rem; }
}

.track, .split-bar {
  display: flex;
  overflow: hidden;
  height: 0.5rem;
  border-radius: 1rem;
  background: var(--border);
}

i { background: var(--tone); }
.present :not(.together) > dd i { opacity: 0.5; }
.together { --tone: linear-gradient(90deg, var(--first), var(--second)); }
.split-bar { height: 4px; margin-top: 0.2rem; }
