.sync {
  position: relative;
  display: grid;
  grid-template-columns: minmax(5.75rem, 1fr) minmax(0, 9rem) auto auto;
  align-items: center;
  gap: 0.375rem;
  max-width: none;
  margin: 0;
}

p { margin: 0 }
button { padding-inline: 0.625rem; touch-action: manipulation }
input { min-width: 0; font-variant-numeric: tabular-nums }
.reading { display: grid; color: var(--muted-foreground); white-space: nowrap }
.reading strong { font: 600 1rem/1.125rem var(--font-time) }
.reading small { font-size: 0.6875rem; line-height: 0.875rem }
.is-synced strong { color: var(--foreground) }

.alert {
  position: absolute;
  inset: calc(100% + 0.25rem) 0 auto;
  z-index: 1;
  background: color-mix(in oklab, var(--blocked) 12%, var(--card));
  pointer-events: none;
}
