.lee { fill: #fff6d8; opacity: 0.2 }
.streak { fill: none; stroke: #e8f3ff; stroke-width: 2.6; stroke-linecap: round; stroke-dasharray: 46 264; opacity: 0.7 }
.wet { fill: #7f8993 }
.dry { fill: #e6e6e0 }
.pock { fill: #39424d }
.soaked { fill: #e2604b }
.saved { fill: #8fe08a }
.ruler text { fill: #173a1b; font-size: 22px; font-weight: 700; text-anchor: middle }

@media (prefers-reduced-motion: no-preference) {
  .rain { animation: appear 0.7s }
  .streak { animation: pour 0.31s linear infinite }
  .falling .stain { animation: appear 2s }
  .falling .pock { animation: appear 0.12s backwards }
}

@keyframes pour {
  to { stroke-dashoffset: -310 }
}

@keyframes appear {
  from { opacity: 0 }
}
