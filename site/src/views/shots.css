.shots { display: grid; grid-template-columns: 22rem minmax(0, 1fr); align-items: start; gap: 1rem }

.shot-list {
  display: grid;
  grid-template-columns: minmax(0, 1fr);
  gap: 0.125rem;
  margin: 0 -0.5rem;
  padding: 0;
  list-style: none;
}

.shot-list li { margin: 0 }

.shot {
  display: grid;
  grid-template-columns: minmax(0, 1fr);
  gap: 0.375rem;
  width: 100%;
  padding: 0.625rem 0.5rem;
  border-radius: 0.5rem;
  text-align: start;
}

.shot:hover { background: var(--muted) }
.shot[aria-current="true"] { background: var(--selected) }

.shot-line {
  display: flex;
  flex-wrap: wrap;
  align-items: baseline;
  justify-content: space-between;
  gap: 0 0.75rem;
  overflow-wrap: anywhere;
}

.shot-line strong { font-weight: 600 }
.shot-line small { color: var(--muted-foreground); font-variant-numeric: tabular-nums }
.shots .shot-list { max-height: 70vh; overflow-y: auto }

.total {
  margin: 0;
  padding-top: 0.75rem;
  border-top: 1px solid var(--border);
  font-weight: 600;
  text-align: end;
}

@media (width < 60rem) {
  .shots { grid-template-columns: minmax(0, 1fr) }
  .shots .shot-list { max-height: 16rem }
}
