.ask {
  display: grid;
  grid-template-columns: repeat(2, minmax(0, 1fr));
  align-items: start;
  gap: 1rem;
}

.leads {
  counter-reset: place;
  display: grid;
  grid-template-columns: minmax(0, 1fr);
  gap: 0.375rem;
  margin: 0;
  padding: 0;
  list-style: none;
  outline: none;
}

.lead {
  counter-increment: place;
  display: grid;
  grid-template-columns: auto minmax(0, 1fr) auto;
  gap: 0.75rem;
  margin: 0;
  padding: 0.75rem;
  border: 1px solid var(--border);
  border-radius: 0.75rem;
  overflow-wrap: anywhere;
}

.lead.is-previewed {
  border-color: var(--freed);
  background: color-mix(in oklab, var(--freed) 7%, var(--card));
}

.lead p, .refusals, .unconfirmed { margin: 0 }

.place {
  display: grid;
  place-items: center;
  width: 1.75rem;
  height: 1.75rem;
  border-radius: 50%;
  background: var(--secondary);
  font-weight: 700;
}

.place::before { content: counter(place) }
.is-previewed .place { background: var(--freed); color: var(--card) }
.about { display: grid; justify-items: start; gap: 0.125rem }
.about > :global(button) { margin-top: 0.25rem }
h3 { margin: 0; font-size: 1.0625rem; line-height: 1.75rem }

h3 small {
  margin-left: 0.25rem;
  color: var(--muted-foreground);
  font-size: 0.8125rem;
  font-weight: 400;
  letter-spacing: 0;
}

.share { color: var(--primary-text); font-weight: 550 }

.gain { color: var(--muted-foreground); font-size: 0.75rem; text-align: end }

.gain strong {
  display: block;
  color: var(--foreground);
  font-size: 1.625rem;
  line-height: 1.1;
  font-variant-numeric: tabular-nums;
}

.gain.is-nothing strong { color: var(--muted-foreground); font-weight: 400 }
.refusals { font-size: 0.8125rem }

@media (width < 62rem) {
  .ask { grid-template-columns: minmax(0, 1fr) }
  h3 small { display: block; margin: 0; line-height: 1.3 }
}
