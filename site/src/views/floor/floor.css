.floor {
  display: grid;
  grid-template-columns: minmax(0, 1fr) 22rem;
  gap: 0.75rem;
  height: max(34rem, 100dvh - 17.25rem);
}

.stage {
  --stage: #12191d;
  position: relative;
  display: grid;
  grid-template-rows: minmax(0, 1fr) auto;
  margin: 0;
  padding: 0.5rem 1rem 0.7rem;
  overflow: hidden;
  border-radius: 12px;
  background: radial-gradient(closest-side, #1a262b, var(--stage));
}

.pressure { position: absolute; inset: 0.9rem 1rem auto; display: flex; justify-content: space-between; pointer-events: none; }
.pressure p { width: 9.5rem; margin: 0; color: var(--muted-foreground); font-size: 0.8rem; line-height: 1.3; }
.pressure p + p { text-align: right; }
.pressure b { display: block; color: var(--tone); font-size: 1.3rem; font-variant-numeric: tabular-nums; }

figcaption { margin: 0; text-align: center; }
figcaption .key { justify-content: center; }
figcaption p { margin: 0.2rem 0 0; color: var(--muted-foreground); font-size: 0.78rem; }

.jobs { overflow-y: auto; outline: none; }
.briefing { padding: 0.9rem; background: var(--selected); }
.briefing h2 { font-size: 1.15rem; }
.briefing p { margin: 0.4rem 0 0; font-size: 0.9rem; line-height: 1.4; }

@media (max-width: 72rem) {
  .floor { grid-template-columns: minmax(0, 1fr); height: auto; }
  .jobs { height: 28rem; }
  .stage { grid-template-rows: none; }
  .pressure { position: static; padding-block: 0.4rem; }
  .picture { margin-inline: -1rem; }
}
