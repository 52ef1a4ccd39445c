.progress {
  display: grid;
  gap: 0.5rem;
  padding-bottom: 0.875rem;
  border-bottom: 1px solid var(--border);
}

.progress p { margin: 0 }
.headline { color: var(--muted-foreground) }

.headline strong {
  color: var(--foreground);
  font-size: 2.25rem;
  line-height: 1;
  letter-spacing: -0.02em;
}

.forecast { display: flex; align-items: center; gap: 0.5rem }
.swatch { flex: none; width: 1rem; height: 0.625rem; border-radius: 2px }

.bar {
  position: relative;
  overflow: hidden;
  height: 0.625rem;
  border-radius: 4px;
  background: var(--secondary);
}

.progress .bar { height: 1.25rem; border-radius: 6px }
.progress .bar :global(.span) { transition: left 0.3s, width 0.3s }
.freed { background: radial-gradient(#ffffff80 1px, transparent 1.5px) 0 0 / 5px 5px, var(--freed) }

ul {
  display: grid;
  grid-template-columns: minmax(0, 1fr);
  margin: 0 -0.5rem;
  padding: 0;
  list-style: none;
}

li { margin: 0 }

.highlight {
  display: grid;
  grid-template-columns: minmax(0, 1fr);
  gap: 0.25rem;
  width: 100%;
  padding: 0.5rem;
  border-radius: 0.5rem;
  text-align: start;
  overflow-wrap: anywhere;
}

.highlight:hover { background: var(--muted) }

.line {
  display: flex;
  flex-wrap: wrap;
  align-items: baseline;
  justify-content: space-between;
  gap: 0 0.75rem;
}

.line strong { font-weight: 600 }
small { color: var(--muted-foreground) }
