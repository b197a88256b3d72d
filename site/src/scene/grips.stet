// Where each of a plan's numbers can be grabbed in the picture, and what dragging it there asks
// for.
import ../rules/editing { Setting }
import ../rules/geometry { Block, Vector }
import ../rules/layout { Plan }

// A setting's knob is at `zero` when it's 0, and goes `along` for each unit. It moves in steps.
pub data Grip { setting: Setting, zero: Vector, along: Vector, step: Int }

pub fn Grip.knob_at(self, value: Int) -> Vector { @zero + @along * F64(value) }

pub fn Grip.knob(self, plan: Plan) -> Vector { @knob_at(@setting.value_in(plan)) }

// The value after a drag by this much, wherever on the knob or the prop that began.
pub fn Grip.dragged(self, plan: Plan, by: Vector) -> Int {
  units = (by.x * @along.x + by.y * @along.y) / @along.length().powi(2)
  steps = (units / F64(@step)).round().to_int() else panic("the pointer has left the world")
  @setting.value_in(plan) + steps * @step
}

// The weather's knobs slide in the sky, above the tallest prop.
pub const wind = Grip {
  setting: :wind,
  zero: Vector { x: 480.0, y: 735.0 },
  along: Vector { x: 2.7 },
  step: layout.weather_step,
}

pub const rain = Grip {
  setting: :slant,
  zero: Vector { x: 1380.0, y: 735.0 },
  along: Vector { x: 3.6 },
  step: layout.weather_step,
}

fn across(setting: Setting, y: F64) -> Grip {
  Grip { setting, zero: Vector { y }, along: Vector { x: 1.0 }, step: layout.step }
}

pub fn all_of(plan: Plan) -> List<Grip> {
  var grips: List<Grip> = [wind, rain, across(:path_from, -70.0), across(:path_to, -70.0)]
  for at, piece in plan.pieces {
    grips.push(across(:place(at), 20.0))
    if piece.kind == :barrow { continue }
    grips.push(Grip {
      setting: :height(at),
      zero: Vector { x: F64(piece.x) },
      along: Vector { y: 1.0 },
      step: layout.step,
    })
  }

  grips
}

// The grip that's nearest to a point, if any is within reach. A knob lies over the props, and a
// prop can be moved by any of its solid parts too.
pub fn nearest_to(point: Vector, plan: Plan, knob_radius: F64, reach: F64) -> Grip? {
  gaps = all_of(plan).map(grip => {
    var gap = (grip.knob(plan) - point).length() - knob_radius
    if grip.setting is :place(at) {
      for block in plan.pieces[at].prop().blocks() { gap = min(gap, distance(point, block)) }
    }

    (grip, gap)
  })

  (grip, gap) = try gaps.min_by(it => it.1)
  if gap <= reach { grip } else { none }
}

fn distance(point: Vector, block: Block) -> F64 {
  (
    point - Vector {
      x: point.x.clamp(block.left, block.right),
      y: point.y.clamp(block.bottom, block.top),
    }
  ).length()
}
