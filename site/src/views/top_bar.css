.top-bar {
  display: flex;
  flex-wrap: wrap;
  align-items: center;
  gap: 0.75rem 2rem;
  padding: 0.75rem 1.25rem;
  border-bottom: 1px solid var(--border);
  background: var(--card);
}

h1 { font-size: 1.3rem; line-height: 1.2; }
hgroup p { margin: 0; color: var(--muted-foreground); font-size: 0.85rem; }

.timeline { flex: 1 1 20rem; min-width: 0; }
.timeline p { display: flex; align-items: baseline; gap: 0.5rem; margin: 0 0 0.3rem; white-space: nowrap; }
.date { min-width: 6.5em; font-variant-numeric: tabular-nums; }
.season { overflow: hidden; color: var(--muted-foreground); font-size: 0.8rem; text-overflow: ellipsis; }

ol { display: flex; gap: 3px; margin: 0; padding: 0; list-style: none; }
li { flex: 1; min-width: 0; margin: 0; color: var(--muted-foreground); font-size: 0.7rem; }
.track { height: 7px; overflow: hidden; border-radius: 4px; background: var(--track, var(--accent)); }
.track div { height: 100%; background: var(--primary); }
.season-spring { --track: color-mix(in oklab, var(--newcomer) 35%, var(--card)); }
.season-holidays { --track: color-mix(in oklab, var(--waiting) 40%, var(--card)); }
.season-rush { --track: color-mix(in oklab, var(--unpaid) 30%, var(--card)); }

.controls { display: flex; flex-wrap: wrap; align-items: center; gap: 0.5rem; }
.play { min-width: 9.25rem; }

@media (min-width: 60rem) {
  .top-bar { position: sticky; top: 0; z-index: 5; }
}

@media (max-width: 40rem) {
  .top-bar { padding-inline: 0.75rem; }
  .timeline p { display: block; white-space: normal; }
  .season { display: block; }
  .play { flex: 1; }
}
