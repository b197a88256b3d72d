.help { width: min(38rem, 100vw - 2rem) }
h2 { outline: none }
ul { display: grid; gap: 0.4rem; padding-inline-start: 1.1rem }
li { margin: 0 }
.keys { font-size: 0.9rem }

@media (hover: none) {
  .keys { display: none }
}
