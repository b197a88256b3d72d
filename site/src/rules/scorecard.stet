// A layout, and the best throw that has been made on it.
import json { Json }
import ./layout { Layout }
import ./outcome { Outcome }
import ./throw { Throw }

type Unspun = Throw where it.spin == 0

// `runner_up` is the best throw without spin, while the best of all has some.
pub data Scorecard { layout: Layout, best: Throw? = none, runner_up: Unspun? = none }
pub Scorecard is Json

// The best of the throws that an ordinary challenge allows, or that a no-spin one does.
pub fn Scorecard.best_for(self, is_no_spin: Bool) -> Throw? {
  claim if not is_no_spin { result == @best }
  claim if is_no_spin and result is some(throw) { throw.spin == 0 }

  if not is_no_spin or (try @best).spin == 0 { @best } else { try @runner_up }
}

// A throw on another site doesn't count. Another of the browser's tabs may just have changed this.
pub fn Scorecard.record(edit self, outcome: Outcome) {
  spec counts = outcome.site == (old @layout).site() and outcome.beats(old @best)
  claim @layout == old @layout
  claim @best == if counts { some(outcome.throw) } else { old @best }
  spec counts_unspun = outcome.site == (old @layout).site()
    and outcome.throw.spin == 0
    and (counts or outcome.beats(old @best_for(true)))
  claim @best_for(true) == if counts_unspun { some(outcome.throw) } else { old @best_for(true) }

  if outcome.site != @layout.site() { return }
  var unspun = @best_for(true)
  if outcome.throw.spin == 0 and outcome.beats(unspun) { unspun = outcome.throw }
  if outcome.beats(@best) { @best = outcome.throw }
  @runner_up = if unspun != @best and unspun is some(throw) { throw } else { none }
}

pub fn Scorecard.change_to(edit self, layout: Layout) {
  claim @layout == layout
  claim @best == if layout.is_same_as(old @layout) { old @best } else { none }
  claim @best_for(true) == if layout.is_same_as(old @layout) { old @best_for(true) } else { none }

  if not layout.is_same_as(@layout) { (@best, @runner_up) = (none, none) }
  @layout = layout
}

pub fn Scorecard.best_percent(self, is_no_spin: Bool = false) -> Int? {
  Outcome(@layout.site(), try @best_for(is_no_spin)).percent()
}
