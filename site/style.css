@import "stet/look";

@palette { color: #b4690e; gray: warm; buttons: ink }

:root {
  --radius: 0.625rem;
  --font-heading: "Iowan Old Style", "Palatino Linotype", Palatino, Georgia, "Liberation Serif", serif;
  --font-time: ui-monospace, "SF Mono", Menlo, Consolas, "Liberation Mono", monospace;
  --paper: light-dark(#f6f2ea, #161412);
  --cleared: light-dark(#27936a, #3db584);
  --blocked: light-dark(#d6493c, #e2604f);
  --freed: light-dark(#2f6fd6, #6ea3f7);
  --star: light-dark(#eeac1a, #f5be3c);
}

html, body { background: var(--paper) }

/* Blocked footage is hatched as well as red, so that color isn't the only sign of it. */
.cleared { background: var(--cleared) }

.blocked {
  background: repeating-linear-gradient(135deg, transparent 0 4px, #ffffff42 4px 6px), var(--blocked);
}

.star { background: var(--star) }

.panel {
  display: grid;
  grid-template-columns: minmax(0, 1fr);
  align-content: start;
  gap: 0.875rem;
  padding: 1.125rem;
  border: 1px solid var(--border);
  border-radius: 0.875rem;
  background: var(--card);
}

.panel > header {
  display: flex;
  flex-wrap: wrap;
  align-items: center;
  justify-content: space-between;
  gap: 0.5rem 1rem;
}

.panel h2 { margin: 0; font: 700 1.375rem/1.2 var(--font-heading) }
.panel :is(th, td) { background: transparent }
.panel tr { --row-background: var(--card) }
.panel table { font-variant-numeric: tabular-nums }

/* The heading over some of a menu's items. */
.group-title {
  margin: 0;
  padding: 0.25rem 0.5rem;
  color: var(--muted-foreground);
  font-size: 0.75rem;
  font-weight: 600;
}

/* A menu's item that has a second, smaller line. */
.choice { height: auto; padding-block: 0.375rem }
.choice-words { display: grid; line-height: 1.3; text-align: start }

/* The key that presses a button, in its corner. */
.key-hint {
  position: absolute;
  top: 0.25rem;
  right: 0.375rem;
  opacity: 0.7;
  font: 0.6875rem/1 var(--font-time);
  text-transform: uppercase;
}

@media (pointer: coarse), (width < 40rem) {
  .key-hint { display: none }
}

/* The red lamp that shows while the camera rolls. */
.tally {
  width: 0.625rem;
  height: 0.625rem;
  border-radius: 50%;
  background: #f0483a;
  box-shadow: 0 0 0.5rem #f0483a;
}

@media (width < 40rem) {
  .panel { padding: 0.875rem }
}

/* Toasts keep to the left, clear of the buttons that tap people in and of a phone's tabs. */
.toasts { --toasts-inset: auto auto 1rem 1rem }

@media (width < 62rem) {
  .toasts { --toasts-inset: auto auto 4.25rem 0.625rem; max-width: calc(100vw - 11.5rem) }
}

dialog h2 { overflow-wrap: anywhere; font: 700 1.375rem/1.2 var(--font-heading) }
footer .apart { margin-inline-end: auto }
