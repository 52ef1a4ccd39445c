.stars, .stretches { position: relative }
.stars { height: 6px; margin-bottom: 3px }

.stretches {
  height: var(--strip-height, 18px);
  border-radius: 4px;
  overflow: hidden;
  background: var(--muted);
}

.span { position: absolute; inset-block: 0; min-width: 2px }
.stretches .span + .span { box-shadow: -1px 0 var(--card) }
.stars .span { border-radius: 3px }

.legend {
  display: flex;
  flex-wrap: wrap;
  gap: 0.25rem 1rem;
  margin: 0;
  padding: 0;
  list-style: none;
  font-size: 0.8125rem;
  color: var(--muted-foreground);
}

.legend li { display: flex; align-items: center; gap: 0.375rem; margin: 0 }
.swatch { width: 1rem; height: 0.625rem; border-radius: 2px }
