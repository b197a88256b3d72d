// A chart of the family: who opened, who dived or struck something, and who was never released.
import ./rules/family { Family }
import ./rules/umbrella { Umbrella }

table Fate | label: Str {
  opened   | "opened"
  strike   | "struck"
  dive     | "dived"
  unborn   | "unreleased"
}

const width = 260.0
const row_height = 13.0

pub view FamilyTree(family: Family) {
  seats = family.seats()
  size = family.full_size()

  <svg class="tree" viewBox="0 0 {width} {row_height * F64(family.generations)}" aria-hidden="true">
    for seat in 2..=size {
      ((x, y), (parent_x, parent_y)) = (place(seat), place(seat / 2))
      <path class="branch" d="M{parent_x} {parent_y}L{x} {y}"/>
    }
    for seat in 1..=size {
      (x, y) = place(seat)
      <g transform="translate({x} {y})">
        if seats.find(seat) is some(at) {
          member = family.members[at]
          <g class="generation-{member.generation}"><Mark fate={fate_of(member)}/></g>
        } else {
          <Mark fate={:unborn}/>
        }
      </g>
    }
  </svg>
  <ul class="key generation-1" aria-label="The chart's key">
    for fate in Fate.all {
      <li><svg viewBox="-8 -7 16 14" aria-hidden="true"><Mark fate={fate}/></svg>{fate.label}</li>
    }
  </ul>
}

// One that was flung level or downward could never have opened, whatever it went on to hit.
fn fate_of(member: Umbrella) -> Fate {
  if member.climb.opens { :opened } else if member.launch.is_upward() { :strike } else { :dive }
}

view Mark(fate: Fate) {
  match fate {
    :opened => <path class="opened" d="M-7 3a7 7 0 0 1 14 0Z"/>
    :strike => <path class="lost strike" d="M-4-4l8 8m0-8l-8 8"/>
    :dive => <path class="lost dive" d="M0-5V5M-4 1l4 4l4-4"/>
    :unborn => <circle class="unborn" r="2.5"/>
  }
}

fn place(seat: Int) -> (F64, F64) {
  var row = 0, first_in_row = 1
  while first_in_row * 2 <= seat {
    first_in_row *= 2
    row += 1
  }

  (width * (F64(seat - first_in_row) + 0.5) / F64(first_in_row), row_height * (F64(row) + 0.5))
}

expect place(1) == (130.0, 6.5) and place(3) == (195.0, 19.5) and place(4) == (32.5, 32.5)
