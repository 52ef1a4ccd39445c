article { --monitor-shape: 3.4 }
.list-panel { display: grid; grid-template-columns: minmax(0, 1fr); gap: 0.5rem; padding: 0 }
h2 { overflow-wrap: anywhere }

.scrubber {
  position: absolute;
  inset: 0;
  width: 100%;
  height: 100%;
  margin: 0;
  padding: 0;
  appearance: none;
  opacity: 0;
  cursor: ew-resize;
  pointer-events: auto;
  touch-action: pan-y;
}

.scrubber::-webkit-slider-thumb { appearance: none; width: 4px; height: 100% }
.scrubber::-moz-range-thumb { width: 4px; height: 100% }

.playhead {
  position: absolute;
  inset-block: 0.75rem -0.25rem;
  width: 2px;
  margin-left: -1px;
  background: var(--foreground);
}

.playhead::before {
  content: "";
  position: absolute;
  top: -2px;
  left: -5px;
  width: 12px;
  height: 12px;
  border-radius: 50%;
  background: inherit;
}

.scrubber:focus-visible + .playhead::before { outline: 2px solid var(--ring); outline-offset: 2px }

@media (width < 40rem) {
  article { --monitor-shape: 2.39 }
}
