.edit-panel { display: grid; align-content: start; gap: 0.5rem; width: min(100%, 34rem); margin-inline: auto }

/* It stays in sight beside whichever field was refused, and has room for its two lines. */
.bar { position: sticky; top: 0; z-index: 1; display: flex; align-items: center; gap: 0.6rem; min-height: 2.6rem; background: var(--background) }
.refusal { flex: 1; margin: 0; color: var(--primary-text); font-size: 0.85rem; font-weight: 600; line-height: 1.2 }

.settings { display: grid; grid-template-columns: repeat(3, minmax(0, 1fr)); align-items: end; gap: 0.4rem }
label { gap: 0.1rem; margin: 0; font-size: 0.8rem }
small { color: var(--muted-foreground); font-size: 0.75rem; line-height: 1.2 }
input, select { width: 100%; min-width: 0; margin: 0 }

.props { display: grid; gap: 0.3rem; outline: none }
.prop { display: grid; grid-template-columns: 6.2rem repeat(2, minmax(0, 1fr)) 3rem; align-items: center; gap: 0.4rem; max-width: none }
.prop button { grid-column: 4; width: 100%; margin: 0; padding-inline: 0 }
.headings { font-size: 0.8rem; font-weight: 500 }
