// A layout, and the best throw that has been made on it.
import json { Json }
import ./challenge { Challenge }
import ./layout { Layout }
import ./outcome { Outcome }
import ./throw { Throw }

type Unspun = Throw where it.spin == 0

// `best_without_spin` is kept only while `best` has spin, so read it by `best_for`.
pub data Scorecard { layout: Layout, best: Throw? = none, best_without_spin: Unspun? = none }

// Browsers already hold it under its first name.
pub Scorecard is Json { best_without_spin as "runner_up" }

// The best of the throws that an ordinary challenge allows, or that a no-spin one does.
pub fn Scorecard.best_for(self, is_no_spin: Bool) -> Throw? {
  claim if not is_no_spin { result == @best }
  claim if is_no_spin and result is some(throw) { throw.spin == 0 }

  if not is_no_spin or (try @best).spin == 0 { @best } else { try @best_without_spin }
}

// A throw on another site doesn't count. Another of the browser's tabs may just have changed this.
pub fn Scorecard.record(edit self, outcome: Outcome) {
  spec counts = outcome.site == (old @layout).site() and outcome.beats(old @best)
  claim @layout == old @layout
  claim @best == if counts { some(outcome.throw) } else { old @best }
  spec counts_unspun = outcome.site == (old @layout).site()
    and outcome.throw.spin == 0
    and (counts or outcome.beats(old @best_for(true)))
  claim @best_for(true) == if counts_unspun { some(outcome.throw) } else { old @best_for(true) }

  if outcome.site != @layout.site() { return }
  var unspun = @best_for(true)
  if outcome.throw.spin == 0 and outcome.beats(unspun) { unspun = outcome.throw }
  if outcome.beats(@best) { @best = outcome.throw }
  @best_without_spin = if unspun != @best and unspun is some(throw) { throw } else { none }
}

pub fn Scorecard.change_to(edit self, layout: Layout) {
  claim @layout == layout
  claim @best == if layout.is_same_as(old @layout) { old @best } else { none }
  claim @best_for(true) == if layout.is_same_as(old @layout) { old @best_for(true) } else { none }

  if not layout.is_same_as(@layout) { (@best, @best_without_spin) = (none, none) }
  @layout = layout
}

pub fn Scorecard.best_percent(self, is_no_spin: Bool = false) -> Int? {
  Outcome(@layout.site(), try @best_for(is_no_spin)).percent()
}

// The challenge whose par is the best throw, if that's good enough to be one.
pub fn Scorecard.challenge(self, is_no_spin: Bool = false) -> Challenge? {
  Challenge.of(@layout, try @best_for(is_no_spin), is_no_spin: is_no_spin)
}
