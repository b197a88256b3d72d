.tree { display: block; width: 100%; max-width: 20rem; margin-inline: auto }
.branch { stroke: var(--muted-foreground); stroke-width: 0.8; opacity: 0.45 }
.opened { fill: var(--cloth) }
.lost { fill: none; stroke: var(--foreground); stroke-width: 2.2; stroke-linecap: round; stroke-linejoin: round }
.unborn { fill: var(--card); stroke: var(--muted-foreground) }

.key { display: flex; flex-wrap: wrap; justify-content: center; gap: 0 0.45rem; margin: 0; padding: 0; list-style: none }
.key li { display: flex; align-items: center; gap: 0.1rem; margin: 0; color: var(--muted-foreground); font-size: 0.7rem }
.key svg { width: 0.85rem }
