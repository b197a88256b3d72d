.storm { transition: translate 0.6s ease-out }
.storm.overhead { translate: 1560px 0; transition: translate 6s ease-in-out }
.shower { stroke: #55688c; stroke-width: 3; stroke-linecap: round; stroke-dasharray: 22 16; opacity: 0.55 }
.overhead .shower { opacity: 0; transition: opacity 0.5s }

@media (prefers-reduced-motion: reduce) {
  .storm, .storm.overhead { transition: none }
}
