.far { fill: var(--far) }
.near { fill: var(--near) }
.windows { fill: var(--windows) }
.tree, .hedge { fill: var(--leaves) }
.verge { fill: #6f9c5c }
.earth { fill: #6b5543 }
.lighthouse { fill: #fdf8ee }
.sea { fill: #6db3c9 }
.waves { fill: none; stroke: #fff8; stroke-width: 4; stroke-linecap: round }
.bands { fill: #dd8f84 }
