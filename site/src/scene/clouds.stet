// The storm waits at the side that the rain comes from, and moves in as soon as the throw is made.
pub view Clouds(slant: F64, is_overhead: Bool) {
  // It's drawn for rain that falls to the right, and is mirrored for the other kind.
  <g transform={if slant < 0.0 { "translate(1680 0) scale(-1 1)" } else { "scale(1)" }}>
    <g class="storm" class.overhead={is_overhead}>
      <g class="shower">
        for i in 0..9 {
          length = F64(90 + i * 37 % 70)
          <path d="M{-50 + i * 36}-700l{slant.abs() * length} {length}"/>
        }
      </g>
      <Bank y={-770} fill="#77839a"/>
      <g transform="translate(-75 0)"><Bank y={-812} fill="#5b667d"/></g>
    </g>
  </g>
}

view Bank(y: Int, fill: Literal) {
  for i in 0..19 {
    <ellipse cx={250 - i * 115} cy={y + i * 17 % 26} rx="105" ry={62 + i * 29 % 23} fill={fill}/>
  }
}
