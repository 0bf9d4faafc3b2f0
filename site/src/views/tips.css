/* A tapped tip stays open, and mustn't keep the next tap from what it covers. */
:global(.floating-panel):has(.tapped) { pointer-events: none; }
