// What comes of one throw at one site.
import ./cover { Span, is_under, sheltered_length, total_length }
import ./family { Family }
import ./ground { Site }
import ./rain
import ./throw { Throw }

pub type Outcome {
  pub readonly site: Site,
  pub readonly throw: Throw,
  pub readonly family: Family,
  // There's one for each umbrella that opened.
  pub readonly shelters: List<Span>,
  pub readonly dry_length: Int,
}
  claim @family.comes_of(@site, @throw)
  // The shelters are the family's own, in its order and in this site's rain.
  claim @shelters == @family.members.filter_map(member => rain.shelter(member, @site.slant))
  claim @shelters.size == @family.members.count(member => member.climb.opens)
  claim @dry_length == sheltered_length(@site.path, @shelters)

pub fn Outcome.new(site: Site, throw: Throw) -> Outcome {
  claim identical(result.site, site) and result.throw == throw

  family = Family(site, throw)
  shelters = family.members.filter_map(member => rain.shelter(member, site.slant))
  Outcome { site, throw, family, shelters, dry_length: cover.dry_length(site.path, shelters) }
}

pub fn Outcome.dry_stretches(self) -> List<Span> {
  claim every at: Int {
    is_under(result, at) == (@site.path.has(at) and is_under(@shelters, at))
  }

  claim total_length(result) == @dry_length

  cover.dry_stretches(@site.path, @shelters)
}

// This is rounded down, so 100 means that no drop got through.
pub fn Outcome.percent(self) -> Int {
  require @site.path.from < @site.path.to
  spec length = @site.path.to - @site.path.from
  claim result * length <= @dry_length * 100 < (result + 1) * length
  claim 0 <= result <= 100
  claim (result == 100) == (@dry_length == @site.path.to - @site.path.from)

  @dry_length * 100 / @site.path.length()
}

// Whether this kept more dry than another throw does at the same site. A tie doesn't count.
pub fn Outcome.beats(self, other: Throw?) -> Bool {
  claim if other is some(rival) {
    result == (@dry_length > Outcome(@site, rival).dry_length)
  } else {
    result
  }

  rival = other else return true
  @dry_length > Outcome(@site, rival).dry_length
}

// All the shelter that was cast, and the two ways in which some of it went to waste.
pub data Tally { cast: Int, off_path: Int, doubled: Int }

// What's to the left of the path, and what's to its right.
spec fn length_outside(span: Span, path: Span) -> Int {
  max(0, min(span.to, path.from) - span.from) + max(0, span.to - max(span.from, path.to))
}

pub fn Outcome.tally(self) -> Tally {
  claim result.cast == total_length(@shelters)
  claim result.off_path == @shelters.sum(span => length_outside(span, @site.path))
  claim result.cast - result.off_path - result.doubled == @dry_length

  cast = @shelters.sum(span => span.length())
  on_path = @shelters.sum(span => span.overlap(@site.path))
  Tally { cast, off_path: cast - on_path, doubled: on_path - @dry_length }
}
