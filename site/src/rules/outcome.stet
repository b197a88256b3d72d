// What comes of one throw at one site.
import ./cover { Span, sheltered_length, total_length }
import ./family { Family }
import ./ground { Site }
import ./rain
import ./throw { Throw }

pub type Outcome {
  pub readonly site: Site,
  pub readonly throw: Throw,
  pub readonly family: Family,
  // There's one for each umbrella that opened.
  pub readonly shelters: List<Span>,
  pub readonly dry_length: Int,
}
  claim @family.comes_of(@site, @throw)
  // The shelters are the family's own, in its order and in this site's rain.
  claim @shelters == @family.members.filter_map(member => rain.shelter(member, @site.slant))
  claim @shelters.size == @family.members.count(member => member.climb.opens)
  claim @dry_length == sheltered_length(@site.path, @shelters)

pub fn Outcome.new(site: Site, throw: Throw) -> Outcome {
  claim identical(result.site, site) and result.throw == throw

  family = Family(site, throw)
  shelters = family.members.filter_map(member => rain.shelter(member, site.slant))
  Outcome { site, throw, family, shelters, dry_length: cover.dry_length(site.path, shelters) }
}

pub fn Outcome.dry_stretches(self) -> List<Span> { cover.dry_stretches(@site.path, @shelters) }

// This is rounded down, so 100 means that no drop got through.
pub fn Outcome.percent(self) -> Int {
  require @site.path.from < @site.path.to
  claim 0 <= result <= 100
  claim (result == 100) == (@dry_length == @site.path.to - @site.path.from)

  @dry_length * 100 / @site.path.length()
}

// Whether this kept more dry than another throw does at the same site. A tie doesn't count.
pub fn Outcome.beats(self, other: Throw?) -> Bool {
  rival = other else return true
  @dry_length > Outcome(@site, rival).dry_length
}

// All the shelter that was cast, and the two ways in which some of it went to waste.
pub data Tally { cast: Int, off_path: Int, doubled: Int }

pub fn Outcome.tally(self) -> Tally {
  claim result.cast == total_length(@shelters)
  claim result.cast - result.off_path - result.doubled == @dry_length

  cast = @shelters.sum(span => span.length())
  on_path = @shelters.sum(span => span.overlap(@site.path))
  Tally { cast, off_path: cast - on_path, doubled: on_path - @dry_length }
}
