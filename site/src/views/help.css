.help { width: min(40rem, 100% - 1.5rem); max-width: none; }
header { display: flex; align-items: center; justify-content: space-between; }
.help h2 { margin: 0; font: 700 1.5rem var(--font-heading); }
.help h3 { margin: 1rem 0 0.25rem; font-size: 0.95rem; }
.help p, .help ul { margin: 0; }
