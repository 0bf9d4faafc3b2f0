.changes { padding: 0.75rem 1rem; }
.changes p { margin: 0.4rem 0 0; }
dl { display: grid; align-items: baseline; grid-template-columns: auto 1fr; gap: 0.3rem 1rem; margin: 0.4rem 0 0; }
dt, dd { margin: 0; }
dt { font-weight: 600; }
