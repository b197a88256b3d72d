.shaft, .handle, .trail { fill: none; stroke-linecap: round }
.shaft { stroke: #323d4d; stroke-width: 2.4 }
.handle { stroke: #6d4222; stroke-width: 4.2 }
.cloth { fill: var(--cloth); stroke: color-mix(in srgb, var(--cloth), black 35%); stroke-width: 1.4 }
.stripe { fill: #fffaf0; opacity: 0.72 }

/* A shut one has to show on pale concrete, wet concrete and mud, so it's both bright and dark. */
.struck .umbrella { --cloth: #ff3d9a }
.struck .cloth { stroke: #1b1020; stroke-width: 1px; vector-effect: non-scaling-stroke }
.struck .stripe { display: none }
.struck .shaft, .struck .handle { stroke: var(--cloth); stroke-width: 5 }

.trail { stroke: var(--cloth); stroke-width: 5; stroke-dasharray: 0.1 13; opacity: 0.8 }

.puff { fill: none; stroke: white; stroke-width: 7; opacity: 0 }
.bonk { fill: #ffe45e; stroke: #b3261e; stroke-width: 3; stroke-linejoin: round; scale: 0.7 }

@media (prefers-reduced-motion: no-preference) {
  .puff { animation: puff 0.45s ease-out }
  .bonk { animation: bonk 0.4s ease-out }
}

@keyframes puff {
  from { opacity: 0.9; scale: 0.2 }
}

@keyframes bonk {
  from { scale: 2.2 }
}
