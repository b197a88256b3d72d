.briefing { display: flex; flex-wrap: wrap; align-items: baseline; gap: 0.15rem 0.75rem }
h2 { font-size: 1.1rem; margin: 0 }
p { flex: 1 1 22rem; margin: 0; color: var(--muted-foreground); font-size: 0.9rem }

.facts { display: flex; flex-wrap: wrap; gap: 0.3rem; margin: 0; padding: 0; list-style: none }

.facts li {
  margin: 0;
  padding: 0.1rem 0.55rem;
  border-radius: 1rem;
  background: var(--muted);
  font-size: 0.78rem;
  white-space: nowrap;
}
