// The changes that a maker can ask for. Each gives a plan, which may break the limits.
import ./layout { Kind, Piece, Plan, furthest, nearest, step }

// One of a plan's numbers. A prop is given by its position in the plan.
pub type Setting = path_from | path_to | wind | slant | generations | place(Size) | height(Size)

pub fn Setting.value_in(self, plan: Plan) -> Int {
  match self {
    :path_from => plan.from
    :path_to => plan.to
    :wind => plan.wind
    :slant => plan.slant
    :generations => plan.generations
    :place(at) => plan.pieces[at].x
    :height(at) => plan.pieces[at].height
  }
}

pub fn changed(take plan: Plan, setting: Setting, value: Int) -> Plan {
  match setting {
    :path_from => plan.from = value
    :path_to => plan.to = value
    :wind => plan.wind = value
    :slant => plan.slant = value
    :generations => plan.generations = value
    :place(at) => plan.pieces[at].x = value
    :height(at) => plan.pieces[at].height = value
  }

  plan
}

pub fn added(plan: Plan, kind: Kind, x: Int, height: Int) -> Plan {
  piece = Piece { kind, x, height: if kind == :barrow { 0 } else { height } }
  Plan { ..plan, pieces: plan.pieces + [piece] }
}

pub fn removed(take plan: Plan, at: Size) -> Plan {
  _ = plan.pieces.remove(at)
  plan
}

// A place to offer for a new prop: one where it's allowed if there is one, and in the widest gap.
pub fn roomiest_place(plan: Plan, kind: Kind, height: Int) -> Int {
  places = List.filled_by((furthest - nearest) / step + 1, i => nearest + i * step)
  neighbors = plan.pieces.map(piece => piece.x) + [nearest, furthest]
  places.max_by(x => {
    (
      added(plan, kind, x, height).fault() is none,
      neighbors.map(other => (other - x).abs()).min() else 0,
    )
  }) else nearest
}
