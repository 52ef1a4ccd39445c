.board { gap: 0.5rem }
ul { margin: 0; padding: 0; list-style: none }

li {
  display: flex;
  align-items: center;
  gap: 0.625rem;
  margin: 0;
  padding-block: 0.4375rem;
  border-top: 1px solid var(--border);
}

.who {
  flex: 1;
  display: grid;
  grid-template-columns: minmax(0, 1fr);
  gap: 0;
  min-width: 0;
  padding: 0;
  line-height: 1.3;
  text-align: start;
}

.who:hover strong { text-decoration: underline }
.who strong { font-size: 0.9375rem; font-weight: 600 }
.who strong, .who small { overflow: hidden; text-overflow: ellipsis; white-space: nowrap }

.toggles {
  flex: none;
  display: grid;
  grid-auto-flow: column;
  grid-auto-columns: 1fr;
  gap: 0.375rem;
  width: 9rem;
}

.toggle {
  position: relative;
  display: flex;
  flex-direction: column;
  gap: 0.125rem;
  height: 3rem;
  padding: 0;
  font-size: 0.75rem;
  line-height: 1;
}

.toggle :global(svg) { width: 1.125rem; height: 1.125rem }
.toggle[aria-pressed="true"] { border-color: transparent; background: #1b7f57; color: white }

.toggle.lacks-permission[aria-pressed="true"] {
  background: repeating-linear-gradient(135deg, transparent 0 5px, #0000001f 5px 8px), #c23b2f;
}

form {
  display: grid;
  grid-template-columns: minmax(0, 1fr) auto auto;
  gap: 0.375rem;
  max-width: none;
  margin: 0;
}

@media (width < 40rem) {
  li {
    display: grid;
    grid-template-columns: minmax(0, 1fr) auto;
    justify-items: start;
    gap: 0.125rem 0.5rem;
  }

  .who {
    display: flex;
    align-items: baseline;
    justify-content: start;
    gap: 0.5rem;
    max-width: 100%;
  }

  .who strong { flex: none; max-width: 100% }
  .toggles { grid-area: 1 / 2 / 3; width: 8.25rem }
}
