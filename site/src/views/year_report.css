.report { width: min(40rem, 100% - 1.5rem); max-width: none; }
.report h2 { margin: 0.2rem 0 0; font: 700 1.7rem/1.2 var(--font-heading); }
.report p { margin: 0; }
h3 { font-size: 0.95rem; }
small { color: var(--muted-foreground); font-size: 0.8rem; font-weight: 400; }

ul { margin: 1rem 0; padding: 0; list-style: none; }
li { display: grid; grid-template-columns: auto 1fr auto; gap: 0.75rem; margin: 0; padding: 0.75rem 0; border-top: 1px solid var(--border); }
.mark { display: grid; place-items: center; width: 1.8rem; height: 1.8rem; border-radius: 50%; background: var(--destructive-soft); color: var(--destructive); }
.met .mark { background: var(--success-soft); color: var(--success); }
.detail { color: var(--muted-foreground); font-size: 0.9rem; }
.advice { color: var(--primary-text); font-size: 0.9rem; }
.score { display: grid; align-content: start; text-align: end; }
.score b { font-size: 1.3rem; line-height: 1.2; font-variant-numeric: tabular-nums; }

footer { display: flex; flex-wrap: wrap; justify-content: end; gap: 0.5rem; }

/* On a phone the sentences need the whole width, so they run on under the score. */
@media (max-width: 40rem) {
  li { gap: 0.15rem 0.6rem; }
  li > div:not(.score) { display: contents; }
  h3 small { display: block; }
  .score { grid-area: 1 / 3; }
  .detail, .advice { grid-column: 1 / -1; }
}
