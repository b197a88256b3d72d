.briefing { display: flex; flex-wrap: wrap; align-items: baseline; gap: 0.15rem 0.75rem }
h2 { font-size: 1.1rem; margin: 0 }
p { flex: 1 1 22rem; margin: 0; color: var(--muted-foreground); font-size: 0.9rem }

.facts { display: flex; flex-wrap: wrap; gap: 0.3rem; margin: 0; padding: 0; list-style: none }

.facts li {
  margin: 0;
  padding: 0.1rem 0.55rem;
  border-radius: 1rem;
  background: var(--muted);
  font-size: 0.78rem;
  white-space: nowrap;
}

/* A press enters what's been typed, and if that rewrapped these, the page would shift under it. */
.editable li { width: 10em; text-align: center }

.job-number { font-weight: 700 }
.tab-name { font-weight: 700 }
.job-stars { min-height: 1.15em; font-size: 0.62rem }

.goals { display: flex; flex-wrap: wrap; gap: 0 0.7rem; margin: 0; padding: 0; font-size: 0.82rem; list-style: none }
.goals li { margin: 0; white-space: nowrap }
.marks { opacity: 0.5 }
.met .marks { color: var(--star); opacity: 1 }
.best { font-weight: 700 }

/* On a wide screen the goals lie on the earth under the truck. */
@media (min-width: 58rem) and (height > 32rem) {
  .goals { position: absolute; grid-area: 2 / 1 / 3 / 2; bottom: 0.6rem; left: 0.9rem; max-width: 22%; color: #fff6e6 }
}

@media (max-width: 44rem) {
  .tab-name { font-size: 0.7rem; line-height: 1.45 }
  .job-stars { font-size: 0.55rem }
  .facts { margin-top: 0.2rem; gap: 0.2rem }
  .facts li { padding-inline: 0.4rem; font-size: 0.7rem }
}
