.overlaps { display: grid; gap: 0.25rem }
ul { max-height: 8rem; overflow-y: auto; margin: 0; padding: 0; list-style: none; font-weight: 600 }
li, p { margin: 0 }
