.kinds { --background: var(--card); --row-background: var(--card); padding: 0.75rem 1rem; }
.kinds p { margin: 0.5rem 0 0; color: var(--muted-foreground); font-size: 0.8rem; }

.kind { margin-right: 0.4rem; white-space: nowrap; }
.missed { display: inline-flex; align-items: center; gap: 0.15rem; color: var(--destructive); font-size: 0.8rem; font-weight: 600; white-space: nowrap; vertical-align: middle; }
.kinds :global(tr:has(.missed)) { --row-background: color-mix(in oklab, var(--destructive) 7%, var(--card)); }

.kinds :global(th), .kinds :global(th *) { white-space: normal; }
.kinds :global(:is(th, td):not(:first-child)) { padding-inline: 0.7rem 0; }
.kinds :global(tbody tr:first-child) { font-weight: 600; }

/* A firmer line ends each group: all jobs, the days allowed and the hours. */
.kinds :global(tbody tr:nth-child(3n + 1) td) { border-bottom-color: var(--input); }

/* On a phone each row is a card, with its rates on one line and its losses on the next. */
@media (max-width: 40rem) {
  .kinds { padding: 0.25rem 0.5rem 0.75rem; }
  .kinds :global(tbody tr) { display: grid; grid-template-columns: repeat(4, auto); gap: 0.2rem 0.4rem; padding: 0.6rem 0.4rem; }
  .kinds :global(tbody tr::before), .kinds :global(tbody tr::after) { display: none; }
  .kinds :global(tbody tr:nth-child(3n + 1)) { border-bottom-color: var(--input); }
  .kinds :global(tbody td) { display: flex; flex-direction: column; align-items: start; justify-content: space-between; gap: 0; }
  .kinds :global(tbody td:not(:first-child)) { padding: 0; }
  .kinds :global(tbody td::before) { position: static; width: auto; margin: 0; font-size: 0.75rem; font-weight: 400; white-space: normal; }
  .kinds :global(tbody td:first-child) { flex-direction: row; grid-column: 1 / -1; }
  .kinds :global(tbody td:nth-child(6)) { grid-column: span 2; }
}
