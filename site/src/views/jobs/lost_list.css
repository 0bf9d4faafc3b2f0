.lost { padding-block: 0.75rem 0.4rem; outline: none; }
h2, p { padding-inline: 1rem; }
p { margin: 0.4rem 0; }
ul { margin: 0.3rem 0 0; padding: 0; list-style: none; }
li { margin: 0; }
li + li { border-top: 1px solid var(--border); }

.lost-row { display: grid; grid-template-columns: minmax(0, 1fr) 9rem 10rem; gap: 0 0.5rem; width: 100%; padding: 0.5rem 1rem; border-radius: 0; text-align: start; }
.lost-row:hover { background: var(--muted); }
.lost-row b { font-weight: 600; }

.lost-story { width: min(28rem, 100% - 1.5rem); padding: 0.4rem; }

@media (max-width: 40rem) {
  .lost-row { grid-template-columns: 1fr auto; }
  .lost-row b { grid-column: 1 / -1; }
}
