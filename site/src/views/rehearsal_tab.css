.choices { padding: 0.6rem 1rem 0.75rem; }
.choices div { display: grid; grid-template-columns: repeat(auto-fit, minmax(3.75rem, 1fr)); gap: 0.35rem; margin-top: 0.4rem; }
button { flex-direction: column; gap: 0; height: auto; padding: 0.25rem 0; line-height: 1.25; }
button small { color: inherit; font-weight: 400; }
button.best { background: var(--success-soft); color: var(--success); }
button[aria-pressed="true"] { box-shadow: inset 0 0 0 2px var(--primary); }
.spinner { display: inline-block; vertical-align: middle; }
