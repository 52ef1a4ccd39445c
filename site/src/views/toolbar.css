.tools { display: flex; justify-content: end; gap: 0.125rem; font-variant-numeric: tabular-nums }
