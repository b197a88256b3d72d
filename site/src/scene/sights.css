.arc, .rib, .blocked { fill: none; stroke-linecap: round; stroke-linejoin: round }
.arc { stroke: #22304a; stroke-width: 6; stroke-dasharray: 0.1 17 }
.rib { stroke: #22304a; stroke-width: 6 }
.rib.diving, .blocked { stroke: #d3261a }
.blocked { stroke-width: 11 }
.ghost { opacity: 0.7 }
.knob { fill: white; stroke: #22304a; stroke-width: 5 }
.tip { fill: #22304a; font-size: 30px; font-style: italic; font-weight: 600 }

@media (max-width: 44rem) {
  .tip { font-size: 52px }
}
