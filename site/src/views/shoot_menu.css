p { margin: 0; overflow-wrap: anywhere }

.sample {
  display: flex;
  align-items: center;
  justify-content: space-between;
  gap: 1rem;
  padding: 0.375rem 0.875rem;
  border-radius: 0.625rem;
  background: color-mix(in oklab, var(--star) 18%, var(--paper));
  font-size: 0.8125rem;
}

.sample button { flex: none; font-size: inherit; font-weight: 600 }
