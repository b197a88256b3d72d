.grip { cursor: grab }
.grip.held { cursor: grabbing }
.face { scale: 1.25 }
circle { fill: white; stroke: #22304a; stroke-width: 4 }
.held circle { fill: #ffe45e }
.refused circle { fill: #ff8a7a; stroke: #b3261e }
.face path { fill: none; stroke: #22304a; stroke-width: 4; stroke-linecap: round; stroke-linejoin: round }
text { fill: #22304a; font-size: 26px; font-weight: 700; text-anchor: middle }

.track { fill: none; stroke: #22304a; stroke-width: 7; stroke-linecap: round }
.track-name { font-size: 36px; text-anchor: end; dominant-baseline: central; stroke: white; stroke-width: 7; stroke-linejoin: round; paint-order: stroke }
.refused-prop { opacity: 0.45 }

@media (max-width: 44rem), (height <= 32rem) {
  .face { scale: 1.9 }
  .track-name { font-size: 54px }
}
