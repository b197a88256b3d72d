.lettering { font-weight: 800; text-anchor: middle }
.tubing { fill: none; stroke: #323d4d; stroke-width: 7; stroke-linecap: round; stroke-linejoin: round }

@media (prefers-reduced-motion: no-preference) {
  .sock { animation: flutter 0.9s ease-in-out infinite alternate }
}

@keyframes flutter {
  from { rotate: -4deg }
  to { rotate: 5deg }
}
