header { display: flex; align-items: center; gap: 0.7rem; padding: 0.75rem 0.9rem 0.3rem; }
header small { display: flex; align-items: center; gap: 0.25rem; color: var(--muted-foreground); font-size: 0.72rem; }
h2 { flex: 1; }
p { padding-inline: 0.9rem; }
ul { margin: 0; padding: 0; list-style: none; }
li { margin: 0; }
li + li { border-top: 1px solid var(--border); }

.job-row {
  display: grid;
  grid-template-columns: minmax(0, 1fr) auto;
  gap: 0.25rem 0.5rem;
  width: 100%;
  padding: 0.4rem 0.9rem 0.55rem;
  border-radius: 0;
  text-align: start;
}
.job-row:hover { background: var(--muted); }

.title { overflow: hidden; color: var(--muted-foreground); font-size: 0.8rem; text-overflow: ellipsis; white-space: nowrap; }
.title b { margin-right: 0.2rem; color: var(--foreground); font-size: 0.9rem; font-weight: 600; }
.outcome { font-size: 0.8rem; white-space: nowrap; }

.chips { display: flex; flex-wrap: wrap; grid-column: 1 / -1; gap: 0.25rem 0.4rem; }
.wave { display: flex; gap: 3px; }
.wave + .wave { padding-left: 0.4rem; border-left: 1px solid var(--input); }
