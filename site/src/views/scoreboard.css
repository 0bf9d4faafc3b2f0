.tiles { display: grid; grid-template-columns: repeat(4, 1fr); gap: 0.75rem; margin-top: 0.4rem; }
.tile { padding: 0.65rem 0.9rem; }
.tile p { margin: 0; }
h3 { width: fit-content; font: 500 0.85rem var(--font-sans); cursor: help; }

.figures { display: flex; flex-wrap: wrap; align-items: baseline; gap: 0 0.6rem; }
.value { font-size: 1.75rem; line-height: 1.3; font-variant-numeric: tabular-nums; letter-spacing: -0.02em; }
.habit, .period, .goal { color: var(--muted-foreground); font-size: 0.8rem; }
.goal { display: flex; align-items: center; gap: 0.3rem; }
.met { color: var(--success); }
.missed { color: var(--destructive); }

@media (max-width: 72rem) {
  .tiles { grid-template-columns: 1fr 1fr; }
}

@media (max-width: 40rem) {
  .tiles { gap: 0.5rem; }
  .tile { padding-inline: 0.6rem; }
  .figures { flex-direction: column; }
  .goal { font-size: 0.75rem; }
}
