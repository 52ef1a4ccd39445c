.timeline {
  --names: 8.5rem;
  --strip-height: 1.625rem;
  position: relative;
  display: grid;
  gap: 0.25rem;
  font-size: 0.8125rem;
}

.ruler { position: relative; height: 1.125rem; margin-left: var(--names) }

.ruler span {
  position: absolute;
  padding-left: 0.25rem;
  border-left: 1px solid var(--input);
  font: 0.6875rem/1.125rem var(--font-time);
  color: var(--muted-foreground);
}

.lane { display: grid; grid-template-columns: var(--names) minmax(0, 1fr); align-items: center }
.lane-name { display: flex; align-items: center; gap: 0.375rem; padding-right: 0.5rem }
.lane-name :global(svg) { flex: none; color: var(--muted-foreground) }
.lane-name span { overflow: hidden; text-overflow: ellipsis; white-space: nowrap }
.lane-name .in-full { line-height: 1.15; white-space: normal }
.marks { position: relative; height: 0.875rem; border-radius: 4px; background: var(--secondary) }
.marks :global(.span) { border-radius: 4px }
.permitted { background: color-mix(in oklab, var(--cleared) 50%, var(--card)) }
.overlay { position: absolute; inset: 0 0 0 var(--names); pointer-events: none }

@media (width < 40rem) {
  .timeline { --names: 5.75rem }
}
