.log { display: grid; grid-template-columns: minmax(0, 1fr) 31rem; align-items: start; gap: 1rem }

.camera {
  --monitor-shape: 2.9;
  position: sticky;
  top: 1rem;
  display: grid;
  grid-template-columns: minmax(0, 1fr);
  gap: 0.75rem;
}

.transport { display: grid; grid-template-columns: 1fr 1fr; gap: 0.75rem; outline: none }

.roll, .starring {
  position: relative;
  height: 3.5rem;
  border-radius: 0.875rem;
  font-size: 1.125rem;
  font-weight: 650;
}

.transport .key-hint { top: 0.5rem; right: 0.625rem }
.roll { border-color: transparent; background: var(--primary); color: var(--primary-foreground) }
.roll :global(svg) { fill: #f0483a; stroke: none }
.roll.is-rolling :global(svg) { fill: currentColor }
.starring { background: var(--card) }
.starring :global(svg) { fill: var(--star); stroke: none }
.starring.is-on { border-color: transparent; background: var(--star); color: #2b1d00 }
.starring.is-on :global(svg) { fill: currentColor }

.side { display: grid; grid-template-columns: minmax(0, 1fr); gap: 0.75rem }

.next-to-ask {
  display: flex;
  align-items: center;
  justify-content: space-between;
  gap: 0.75rem;
  padding: 0.875rem 1.125rem;
  border: 1px solid var(--freed);
  border-radius: 0.875rem;
  background: color-mix(in oklab, var(--freed) 7%, var(--card));
  text-align: start;
  overflow-wrap: anywhere;
}

.next-to-ask :global(svg) { flex: none; color: var(--freed) }

.star-note {
  grid-column: 1 / -1;
  display: flex;
  align-items: center;
  gap: 0.75rem;
  min-width: 0;
  white-space: nowrap;
}

.star-note.is-idle { color: var(--muted-foreground) }
.star-note input { flex: 1; min-width: 0 }

/* Beside the board, the note moves no button by appearing, so it needn't keep its place. */
@media (width >= 62rem) {
  .star-note.is-idle { display: none }
}

@media (width < 62rem) {
  .log { display: flex; flex-direction: column; align-items: stretch; gap: 0.5rem }
  .camera { display: contents }

  .transport {
    position: sticky;
    top: 0;
    z-index: 2;
    row-gap: 0.375rem;
    padding-block: 0.25rem;
    background: var(--paper);
  }

  .roll, .starring { height: 3.125rem }
  .progress { order: 1 }
}
