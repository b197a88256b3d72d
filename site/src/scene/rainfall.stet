// The rain, and what it does to the concrete.
import random
import ../format { point }
import ../rules/cover { Span }
import ../rules/geometry { Vector }
import ../rules/outcome { Outcome }
import ../rules/rain

// This is above the picture, even when the camera has pulled back for an umbrella on a lamp.
const cloud_height = 920.0

// Each streak runs from the clouds to the first canopy in its way, or else to the ground.
pub view Rain(outcome: Outcome) {
  live slant = outcome.site.slant
  live canopies = outcome.family.members.map(member => rain.canopy(member))

  <g class="rain">
    for i, canopy in @canopies key i {
      if rain.edges(canopy, @slant) is some((left, right)) {
        <path
          class="lee"
          d="M{point(left)}L{point(right)}L{rain.landing_x(right, @slant)} 0H{rain.landing_x(left, @slant)}Z"
        />
      }
    }
    for i in 0..200 {
      x = -400.0 + 13.5 * F64(i)
      end = rain.drop_end(x, @slant, @canopies)
      start = Vector { x: x - @slant * cloud_height, y: cloud_height }
      if end.y < cloud_height {
        <path
          class="streak"
          d="M{point(start)}L{point(end)}"
          style.animation-delay="{i * i * 137 % 620 - 620}ms"
        />
      }
    }
  </g>
}

data Pock { x: Int, y: Int, radius: F64, delay_ms: Int }

// About every other wet centimeter gets one. They're scattered the same way each time.
fn pocks(outcome: Outcome) -> List<Pock> {
  var rng = random.new(3), found = List<Pock>()
  for x in rain.wet_centimeters(outcome.site.path, outcome.shelters) {
    if x % 2 == 1 { continue }
    found.push(Pock {
      x,
      y: rng.between(-9, 47),
      radius: 2.0 + 2.6 * rng.float(),
      delay_ms: rng.between(200, 2000),
    })
  }

  found
}

// The concrete darkens where it's wet, and the dry stretches stay pale and smooth.
pub view Damage(outcome: Outcome, is_falling: Bool) {
  path = outcome.site.path

  <g class="damage" class.falling={is_falling}>
    <g class="stain">
      <rect class="wet" x={path.from} y="-14" width={path.length()} height="66"/>
      for stretch in outcome.dry_stretches() key stretch.from {
        <rect class="dry" x={stretch.from} y="-14" width={stretch.length()} height="66"/>
      }
    </g>
    for pock in pocks(outcome) key pock.x {
      <ellipse
        class="pock"
        cx={pock.x}
        cy={pock.y}
        rx={pock.radius}
        ry={pock.radius * 0.6}
        style.animation-delay="{pock.delay_ms}ms"
      />
    }
  </g>
}

// A bar under the path marks what stayed dry, and remains while the next throw is lined up.
pub view Ruler(path: Span, dry: List<Span>) {
  <g class="ruler">
    <rect class="soaked" x={path.from} y="74" width={path.length()} height="28"/>
    for stretch in dry key stretch.from {
      <rect class="saved" x={stretch.from} y="74" width={stretch.length()} height="28"/>
      if stretch.length() >= 85 {
        <text x={(stretch.from + stretch.to) / 2} y="96">{format.meters(stretch.length())}</text>
      }
    }
  </g>
}
