.stars { white-space: nowrap }
.earned { color: var(--star) }
.missed { opacity: 0.22 }
