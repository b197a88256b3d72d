// All the umbrellas that come of one throw.
import ./geometry { Block, Vector }
import ./ground { Generations, Site }
import ./throw { Throw }
import ./umbrella { Birth, Side, Umbrella, fling }

spec fn child_count(members: [Umbrella], parent: Int) -> Int {
  members.count(member => member.birth is some(birth) and birth.parent == parent)
}

spec fn side_count(members: [Umbrella], parent: Int, side: Side) -> Int {
  members.count(
    member => member.birth is some(birth) and birth.parent == parent and birth.side == side
  )
}

spec fn children_due(member: Umbrella, generations: Int) -> Int {
  if member.climb.opens and member.generation < generations { 2 } else { 0 }
}

// The thrown umbrella is first, and each of the others was released by an earlier one as it opened.
spec fn has_its_place(members: [Umbrella], at: Int) -> Bool {
  member = members[at]
  birth = member.birth else return at == 0 and member.generation == 1
  birth.parent < at
    and members[birth.parent].climb.opens
    and member.generation == members[birth.parent].generation + 1
}

// A child leaves its parent's hub at the tick when that opens, along the rib that's 42° to its own
// side of the shaft. It has its parent's spin, and a share of the speed that its parent set out
// with.
spec fn is_released_by(child: Umbrella, birth: Birth, parent: Umbrella) -> Bool {
  opened = parent.launch.pose_at(parent.climb.ticks)
  rib = opened.tilt + if birth.side == :left { -42.0 } else { 42.0 }
  speed = parent.launch.velocity.length() * if parent.generation == 1 { 0.62 } else { 0.72 }
  birth.tick == parent.launch_tick() + parent.climb.ticks
    and identical(child.launch.from, opened.hub)
    and identical(child.launch.tilt, rib)
    and identical(child.launch.velocity, Vector { y: speed }.turned(rib))
    and identical(child.launch.spin, parent.launch.spin)
}

spec fn leaves_its_parent(members: [Umbrella], at: Int) -> Bool {
  birth = members[at].birth else return true
  birth.parent < at and is_released_by(members[at], birth, members[birth.parent])
}

pub type Family { pub readonly members: List<Umbrella>, pub readonly generations: Generations }
  claim @members.size > 0
  claim every at, member in @members {
    child_count(@members, at) == children_due(member, @generations)
  }
  // Two children are one on each side.
  claim every at in 0..@members.size {
    side_count(@members, at, :left) == side_count(@members, at, :right)
  }
  claim every at in 0..@members.size { has_its_place(@members, at) }
  claim every at in 0..@members.size { leaves_its_parent(@members, at) }
  claim every member in @members { 1 <= member.generation <= @generations }

// The first umbrella is the one that was thrown, and they all flew in this site's wind and among
// its props.
pub spec fn Family.comes_of(self, site: Site, throw: Throw) -> Bool {
  @generations == site.generations
    and identical(@members[0].launch, throw.launch())
    and every member in @members { member.flew_in(site.wind, site.blocks()) }
}

pub fn Family.new(site: Site, throw: Throw) -> Family {
  claim result.comes_of(site, throw)

  blocks = site.blocks()
  var members: List<Umbrella> = [Umbrella(1, none, throw.launch(), site.wind, blocks)]
  var next: Size = 0
  while next < members.size {
    invariant every at, member in members {
      child_count(members, at) == if at < next { children_due(member, site.generations) } else { 0 }
    }

    invariant every at: Int {
      side_count(members, at, :left) == side_count(members, at, :right)
    }

    invariant every at in 0..members.size { has_its_place(members, at) }
    invariant every at in 0..members.size { leaves_its_parent(members, at) }

    parent = members[next]
    if parent.climb.opens and parent.generation < site.generations {
      left = child_of(parent, next, :left, site.wind, blocks)
      right = child_of(parent, next, :right, site.wind, blocks)
      members.push(left)
      members.push(right)
    }

    next += 1
  }

  Family { members, generations: site.generations }
}

// An umbrella that never opened is nobody's parent.
pub proof fn struck_releases_none(family: Family, child: Size) {
  require child < family.members.size
  claim if family.members[child].birth is some(birth) { family.members[birth.parent].climb.opens }
}

// As they're played back, a child is packed away for just as long as its parent isn't open, and
// starts from where its parent's hub is at that tick.
pub proof fn appears_as_its_parent_opens(family: Family, at: Size, tick: Int) {
  require at < family.members.size

  spec child = family.members[at]
  claim if child.birth is some(birth) {
    (child.state_at(tick) != :packed) == (family.members[birth.parent].state_at(tick) == :open)
  }

  claim if child.birth is some(birth) {
    identical(child.launch.from, family.members[birth.parent].pose_at(birth.tick).hub)
  }
}

fn child_of(parent: Umbrella, position: Size, side: Side, wind: F64, blocks: [Block]) -> Umbrella {
  birth = Birth { parent: position, side, tick: parent.fate_tick() }
  launch = fling(parent.launch, parent.generation, parent.launch.pose_at(parent.climb.ticks), side)
  Umbrella(parent.generation + 1, birth, launch, wind, blocks)
}

// How many umbrellas there are if none of them strikes anything.
pub fn most_umbrellas(generations: Generations) -> Int { 2.pow(generations) - 1 }

pub fn Family.full_size(self) -> Int { most_umbrellas(@generations) }

// Each member's place in a chart of the full family. The first is 1, and the children of n are 2n
// and 2n + 1.
pub fn Family.seats(self) -> List<Int> {
  var seats = List<Int>()
  for member in @members {
    seats.push(match member.birth {
      none => 1
      some(birth) => 2 * seats[birth.parent] + if birth.side == :left { 0 } else { 1 }
    })
  }

  seats
}

pub fn Family.open_count(self) -> Int { @members.count(member => member.climb.opens) }

// The tick at which the last of them comes to rest.
pub fn Family.rest_tick(self) -> Int {
  claim every member in @members { member.rest_tick() <= result }
  claim any member in @members { member.rest_tick() == result }

  @members.map(member => member.rest_tick()).max() else 0
}

// The greatest height that any of them has still to be at, from this tick on.
pub fn Family.height_from(self, tick: Int) -> F64 {
  var height = 0.0
  for member in @members {
    height = max(height, member.pose_at(max(tick, member.fate_tick())).hub.y)
  }

  height
}
