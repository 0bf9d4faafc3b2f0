.story { padding: 0.5rem 0.9rem 0.9rem; }
.story > button { margin-left: -0.5rem; }
header { display: flex; flex-wrap: wrap; align-items: baseline; justify-content: space-between; gap: 0 0.5rem; }
h2 { font-size: 1.25rem; }
.facts { margin: 0.2rem 0 0; color: var(--muted-foreground); font-size: 0.85rem; }
.facts b { color: var(--foreground); font-weight: 600; }

h3 {
  display: flex;
  flex-wrap: wrap;
  align-items: baseline;
  justify-content: space-between;
  margin-top: 0.7rem;
  padding-top: 0.6rem;
  border-top: 1px solid var(--border);
  font: 600 0.85rem var(--font-sans);
}
small { display: block; color: var(--muted-foreground); font-size: 0.78rem; font-weight: 400; }

ul { margin: 0.3rem 0 0; padding: 0; list-style: none; }
li { display: flex; align-items: center; gap: 0.6rem; margin: 0; padding: 0.25rem 0; line-height: 1.25; }
.who { flex: 1; }
.who b { font-weight: 500; }
.result { max-width: 5.5rem; font-size: 0.8rem; text-align: end; }
