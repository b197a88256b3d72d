import ./cover { Span }
import ./geometry { Vector }
import ./jobs { Job }
import ./model

const field = Site { path: Span { from: 500, to: 1500 } }
const lob = Throw { angle: 45, strength: 70, spin: 0 }

fn generations_of(family: Family) -> List<Int> { family.members.map(member => member.generation) }

test "in an empty field the family doubles until its last generation" {
  family = Family(Site { ..field, generations: 3 }, lob)
  expect generations_of(family) == [1, 2, 2, 3, 3, 3, 3]
  expect family.open_count() == 7
  expect Family(Site { ..field, generations: 5 }, lob).members.size == 31
  expect Family(Site { ..field, generations: 1 }, lob).members.size == 1
}

test "a first umbrella that hits a post releases none, and never opens" {
  family = Family(Site { ..field, props: [:post(500.0, 600.0)] }, lob)
  expect generations_of(family) == [1]
  expect family.members[0].state_at(family.rest_tick()) == :struck
}

test "a child that hits a post loses its branch, and its sibling keeps its own" {
  // The first opens at x = 790, and its right child would open at 996.
  family = Family(Site { ..field, props: [:post(900.0, 800.0)], generations: 3 }, lob)
  expect family.members.map(member => member.climb.opens) == [true, true, false, true, true]
  expect family.members.filter_map(member => member.birth?.parent) == [0, 0, 1, 1]
  expect family.seats() == [1, 2, 3, 4, 5]
}

test "spin turns the ribs, and too much of it flings a child at the ground" {
  family = Family(Site { ..field, generations: 2 }, Throw { ..lob, spin: 90 })
  expect family.members.map(member => member.climb.opens) == [true, true, false]
  expect family.members[1].launch.velocity.x > 0.0
}

fn cluttered(generations: Generations, wind: i8) -> Site {
  Site {
    ..field,
    props: [
      :truck, :barrow(600.0), :sign(850.0, 400.0), :lamp(1200.0, 600.0), :post(1300.0, 150.0),
    ],
    wind: F64(wind),
    generations,
  }
}

fn is_close(a: Vector, b: Vector) -> Bool { (a - b).length() < 0.000001 }

test "children leave along the ribs, when and where their parent opens" (throw: Throw, wind: i8) {
  members = Family(cluttered(4, wind), throw).members
  for child in members {
    birth = child.birth else continue
    parent = members[birth.parent]
    expect parent.state_at(birth.tick - 1) == :furled and parent.state_at(birth.tick) == :open
    expect child.state_at(birth.tick - 1) == :packed

    opened = parent.pose_at(birth.tick)
    rib = Vector { y: 1.0 }.turned(opened.tilt + if birth.side == :left { -42.0 } else { 42.0 })
    expect is_close(child.pose_at(birth.tick).hub, opened.hub)
    expect is_close(child.launch.velocity / child.launch.velocity.length(), rib)
  }
}

fn stays_out_of(member: Umbrella, blocks: [Block]) -> Bool {
  for tick in member.launch_tick()..member.rest_tick() {
    (here, next) = (member.pose_at(tick).hub, member.pose_at(tick + 1).hub)
    if model.touches_anything(blocks, here, next) { return false }
  }

  true
}

test "each umbrella opens at its highest, passes through nothing, and soon rests" (
  throw: Throw,
  wind: i8,
) {
  site = cluttered(3, wind)
  family = Family(site, throw)
  expect family.rest_tick() < 20 * 60
  for member in family.members {
    expect stays_out_of(member, site.blocks())
    if not member.climb.opens { continue }
    top = member.pose_at(member.fate_tick()).hub.y
    for tick in member.launch_tick()..=member.rest_tick() {
      expect member.pose_at(tick).hub.y <= top
    }
  }
}

test "an umbrella that opens at speed doesn't cut the corner of a sign" {
  site = cluttered(3, 0)
  for member in Family(site, Throw { angle: 22, strength: 60, spin: 1 }).members {
    expect stays_out_of(member, site.blocks())
  }
}

test "in the chart, each umbrella has a seat of its own below its parent's" (
  job: Job,
  throw: Throw,
) {
  family = Family(job.site(), throw)
  seats = family.seats()
  expect Set.of(seats).size == family.members.size and seats[0] == 1
  for at, member in family.members {
    birth = member.birth else continue
    expect seats[at] / 2 == seats[birth.parent] and seats[at] <= family.full_size()
    expect (seats[at] % 2 == 0) == (birth.side == :left)
  }
}

test "an umbrella whose hub clears a lamp, but whose shaft doesn't, stays shut and releases none" {
  // Its hub would pass just over the lamp's head, and its shaft through it.
  passing = Family(Job.lamp.site(), Throw { angle: 47, strength: 83, spin: 25 })
  expect passing.members.map(member => member.climb.opens) == [false]

  // It would reach its top with its handle already in the lamp.
  snagged = Family(Job.detour.site(), Throw { angle: 51, strength: 83, spin: -10 })
  expect snagged.members.map(member => member.climb.opens) == [false]
}
