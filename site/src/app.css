.app { max-width: 82rem; margin-inline: auto; padding: 0 1.25rem 2rem }
main { display: grid; grid-template-columns: minmax(0, 1fr); gap: 0.75rem }
main > :global([role="tabpanel"]) { padding: 0 }

.top {
  display: grid;
  grid-template-columns: minmax(0, 1fr) auto minmax(0, 1fr);
  align-items: center;
  gap: 1rem;
  padding-block: 0.875rem;
}

hgroup { position: relative; display: block; padding-left: 3rem }

.wordmark {
  margin: 0;
  color: var(--muted-foreground);
  font-size: 0.6875rem;
  font-weight: 650;
  letter-spacing: 0.1em;
  text-transform: uppercase;
}

.wordmark img { position: absolute; left: 0; top: 50%; width: 2.375rem; translate: 0 -50% }

h1 {
  overflow: hidden;
  margin: 0;
  font-size: 1.375rem;
  line-height: 1.2;
  text-overflow: ellipsis;
  white-space: nowrap;
}

.screens {
  display: flex;
  gap: 0.125rem;
  padding: 0.25rem;
  border: 1px solid var(--border);
  border-radius: 0.875rem;
  background: var(--card);
  box-shadow: none;
}

.screens :global([role="tab"]) {
  display: flex;
  align-items: center;
  gap: 0.4375rem;
  height: 2.25rem;
  margin: 0;
  padding: 0 0.875rem;
  border: 0;
  border-radius: 0.625rem;
  box-shadow: none;
  white-space: nowrap;
}

.screens :global([role="tab"][aria-selected="true"]) {
  background: var(--primary);
  color: var(--primary-foreground);
}

@media (width < 76rem) {
  .top { grid-template-columns: minmax(0, 1fr) auto auto }
}

@media (width < 62rem) {
  .app { padding: 0 0.625rem 5rem }
  .top { grid-template-columns: minmax(0, 1fr) auto; gap: 0.25rem; padding-block: 0.5rem }
  hgroup { padding-left: 2.5rem }
  .wordmark img { width: 2rem }
  h1 { font-size: 1.0625rem }

  .screens {
    position: fixed;
    inset: auto 0 0;
    z-index: 3;
    padding-bottom: max(0.25rem, env(safe-area-inset-bottom));
    border-width: 1px 0 0;
    border-radius: 0;
  }

  .screens :global([role="tab"]) {
    flex: 1;
    flex-direction: column;
    justify-content: center;
    gap: 0.125rem;
    height: 3rem;
    padding: 0;
    font-size: 0.75rem;
  }
}
