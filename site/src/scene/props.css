.lettering { font-weight: 800; text-anchor: middle }
.tubing { fill: none; stroke: #323d4d; stroke-width: 7; stroke-linecap: round; stroke-linejoin: round }

.arm { transform-origin: 8px -104px; transition: rotate 0.25s ease-out }
.arm.lowered { rotate: 55deg }

@media (prefers-reduced-motion: no-preference) {
  .sock { animation: flutter 0.9s ease-in-out infinite alternate }
}

@keyframes flutter {
  from { rotate: -4deg }
  to { rotate: 5deg }
}
