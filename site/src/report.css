.report {
  display: grid;
  gap: 0.4rem;
  padding: 0.7rem 0.9rem 0.8rem;
  border: 1px solid var(--border);
  border-radius: 12px;
  background: var(--card);
  box-shadow: 0 6px 24px #0003;
  font-size: 0.85rem;
  line-height: 1.3;
}

h3 { display: flex; justify-content: space-between; margin: 0; font-size: 1.55rem; line-height: 1.1 }
.remark { margin: 0; font-style: italic }
.par { margin: 0; font-weight: 700 }

dl { display: grid; grid-template-columns: 1fr auto; gap: 0.05rem 0; margin: 0 }
dt, dd { margin: 0; color: var(--muted-foreground); font-size: inherit; font-weight: 400 }
dd { text-align: end; font-variant-numeric: tabular-nums }
.total { padding-top: 0.1rem; border-top: 1px solid var(--border); color: var(--foreground); font-weight: 700 }

.buttons { display: flex; gap: 0.4rem }
.buttons :global(button) { flex: auto }

@media (prefers-reduced-motion: no-preference) {
  .report { animation: arrive 0.3s ease-out }
}

@keyframes arrive {
  from { opacity: 0; translate: 0 -0.6rem }
}
