aside { padding: 1rem 1.25rem; border-right: 1px solid var(--border); background: var(--card); }
fieldset { display: grid; gap: 0.55rem; min-width: 0; margin: 0; padding: 0; border: 0; }
legend { margin-bottom: 0.5rem; padding: 0; font: 600 1.15rem var(--font-heading); }
h2 { margin-top: 0.5rem; padding-top: 0.75rem; border-top: 1px solid var(--border); }

.presets { display: grid; grid-template-columns: 1fr 1fr; gap: 0.4rem; }
.presets [aria-pressed="true"] { border-color: var(--primary); background: var(--selected); color: var(--primary-text); }
.segmented { display: flex; width: 100%; }
.segmented button { flex: 1; }

.slider { gap: 0.1rem; }
.switch { display: grid; grid-template-columns: 1fr auto; align-items: center; gap: 0.1rem 0.5rem; }
.switch .name { grid-area: 1 / 1; }
.switch input { grid-area: 1 / 2; margin: 0; }
.switch small { grid-column: 1 / -1; }
.slider small, .switch small { font-size: 0.78rem; line-height: 1.3; }
.name { display: flex; justify-content: space-between; }
.name b { color: var(--primary-text); font-variant-numeric: tabular-nums; }
.idle .name, .idle .name b { color: var(--muted-foreground); }

.opener { display: none; position: fixed; right: 1rem; bottom: 1rem; z-index: 5; height: 3rem; padding-inline: 1.25rem; border-radius: 2rem; box-shadow: 0 4px 16px #0005; }
.done { position: absolute; top: 1rem; right: 1.25rem; }

@media (max-width: 60rem) {
  aside { display: none; }
  .opener { display: inline-flex; }
}

/* The controls stay in view beside a long tab, and scroll by themselves if they don't all fit. */
@media (min-width: 75rem) and (min-height: 53rem) {
  aside { position: sticky; top: 4.6rem; height: calc(100dvh - 4.6rem); overflow-y: auto; }
}
