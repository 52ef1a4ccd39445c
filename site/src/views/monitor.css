/* The monitor is dark in either theme, so it has colors of its own. */
.monitor {
  --go: #1b7f57;
  --stop: #c23b2f;
  overflow: hidden;
  border-radius: 0.875rem;
  background: #14110f;
  color: #f7f1e8;
}

.monitor ul { margin: 0; list-style: none }
.monitor li { --tone: var(--go); margin: 0 }
.monitor li.lacks-permission { --tone: var(--stop) }

.picture {
  position: relative;
  overflow: hidden;
  aspect-ratio: var(--monitor-shape, 2.39);
  container-type: size;
}

.picture.is-starred::after {
  content: "";
  position: absolute;
  inset: 0;
  border-radius: 0.875rem 0.875rem 0 0;
  box-shadow: inset 0 0 0 3px #f5be3c, inset 0 0 3rem #f5be3c55;
  pointer-events: none;
}

.readout {
  position: absolute;
  inset: 0 0 auto;
  display: flex;
  align-items: center;
  gap: 0.75rem;
  padding: 0.625rem 0.875rem 1.25rem;
  background: linear-gradient(#000b, transparent);
  font: 600 0.8125rem var(--font-time);
  letter-spacing: 0.04em;
  text-transform: uppercase;
}

.caption { flex: 1; display: flex; align-items: center; gap: 0.5rem; white-space: nowrap }
.star-lamp { display: flex; align-items: center; gap: 0.25rem; color: #f5be3c }
.star-lamp :global(svg) { fill: currentColor }
.clock { font-size: 1.375rem }

.in-picture {
  position: absolute;
  inset: auto 0 0;
  display: flex;
  align-items: end;
  justify-content: center;
  gap: 1.5cqw;
  padding: 0 3cqw;
}

.in-picture li {
  flex: 0 1 44cqh;
  display: grid;
  grid-template-columns: minmax(0, 1fr);
  justify-items: center;
  gap: 2px;
  min-width: 0;
  animation: step-in 0.25s ease-out;
}

.tag {
  max-width: 100%;
  overflow: hidden;
  padding: 0 0.375rem;
  border-radius: 0.25rem;
  background: var(--tone);
  color: white;
  font-size: 0.75rem;
  font-weight: 600;
  text-overflow: ellipsis;
  white-space: nowrap;
}

.nobody {
  position: absolute;
  left: 50%;
  top: 55%;
  margin: 0;
  padding: 0.25rem 0.75rem;
  translate: -50% -50%;
  border-radius: 1rem;
  background: #000a;
  font-size: 0.8125rem;
  white-space: nowrap;
}

.in-sound {
  display: flex;
  align-items: center;
  gap: 0.375rem;
  height: 2.5rem;
  overflow-x: auto;
  padding: 0 0.875rem;
  scrollbar-width: none;
  font-size: 0.8125rem;
}

.in-sound li {
  flex: none;
  display: flex;
  align-items: center;
  gap: 0.375rem;
  padding: 0.125rem 0.625rem;
  border-radius: 1rem;
  background: var(--tone);
  font-weight: 600;
}

.in-sound li.quiet { padding: 0; background: none; color: #b3a99c; font-weight: 400 }
.levels { display: flex; align-items: center; gap: 2px; height: 0.75rem }

.levels i {
  width: 2px;
  height: 100%;
  border-radius: 1px;
  background: currentColor;
  animation: level 0.5s ease-in-out infinite alternate;
}

.levels i:nth-child(2) { animation-delay: -0.3s }
.levels i:nth-child(3) { animation-delay: -0.15s }
.levels i:nth-child(4) { animation-delay: -0.4s }

/* This keeps to one line, so that the buttons below never move under a finger. */
.verdict {
  display: flex;
  align-items: center;
  gap: 0.5rem;
  margin: 0;
  padding: 0.5rem 0.875rem;
  background: var(--go);
  color: white;
  font-weight: 600;
  transition: background-color 0.2s;
}

.verdict span { overflow: hidden; text-overflow: ellipsis; white-space: nowrap }
.verdict :global(svg), .verdict .last-reason { flex: none }
.is-blocked .verdict { background: var(--stop) }

@keyframes step-in { from { opacity: 0; translate: 0 12% } }
@keyframes level { from { scale: 1 0.25 } }

@media (prefers-reduced-motion: reduce) {
  .in-picture li, .levels i { animation: none }
}
