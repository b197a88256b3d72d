// How much of a path is sheltered. Lengths are whole centimeters, so that the score is exact.

// The centimeters from `from` up to `to`, which isn't one of them.
pub data Span { from: Int, to: Int } where from <= to

pub fn Span.length(self) -> Int { @to - @from }

pub fn Span.has(self, centimeter: Int) -> Bool { @from <= centimeter < @to }

// How many centimeters are in both spans.
pub fn Span.overlap(self, other: Span) -> Int {
  max(0, min(@to, other.to) - max(@from, other.from))
}

pub spec fn is_under(spans: [Span], centimeter: Int) -> Bool {
  any span in spans { span.from <= centimeter < span.to }
}

pub spec fn total_length(spans: [Span]) -> Int { spans.sum(span => span.to - span.from) }

// The score as the rules put it: each centimeter of the path counts once if anything shelters it.
pub spec fn sheltered_length(path: Span, shelters: [Span]) -> Int {
  range_list(path.from, path.to).count(centimeter => is_under(shelters, centimeter))
}

// Merges the shelters into the stretches of the path that stay dry, from left to right.
pub fn dry_stretches(path: Span, shelters: [Span]) -> List<Span> {
  claim every centimeter: Int {
    is_under(result, centimeter) == (path.has(centimeter) and is_under(shelters, centimeter))
  }

  claim every i in 1..result.size { result[i - 1].to < result[i].from }
  claim total_length(result) == sheltered_length(path, shelters)

  var stretches = List<Span>()
  for centimeter in path.from..path.to {
    invariant total_length(stretches)
      == range_list(path.from, centimeter).count(earlier => is_under(shelters, earlier))

    if not shelters.any(shelter => shelter.has(centimeter)) { continue }
    if stretches.last() is some(last) and last.to == centimeter {
      stretches[stretches.size - 1] = Span { from: last.from, to: centimeter + 1 }
    } else {
      stretches.push(Span { from: centimeter, to: centimeter + 1 })
    }
  }

  stretches
}

pub fn dry_length(path: Span, shelters: [Span]) -> Int {
  claim result == sheltered_length(path, shelters)

  // However the shelters pile up, they can't keep more path dry than there is.
  claim 0 <= result <= path.to - path.from

  dry_stretches(path, shelters).sum(stretch => stretch.length())
}
