/* Two thumbs mustn't be taken for a pinch, which would cancel both. */
button { touch-action: pan-x pan-y }

/* A press may replace what's inside, and a touch that began there would end unheard. */
button :global(*) { pointer-events: none }
