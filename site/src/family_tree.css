.tree { display: block; width: 100%; max-width: 20rem; margin-inline: auto }
.branch { stroke: var(--muted-foreground); stroke-width: 0.8; opacity: 0.45 }
.opened { fill: var(--cloth) }
.lost { stroke: var(--foreground); stroke-width: 2.2; stroke-linecap: round }
.unborn { fill: var(--card); stroke: var(--muted-foreground) }
