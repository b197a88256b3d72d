// A layout, and the best throw that has been made on it.
import json { Json }
import ./layout { Layout }
import ./outcome { Outcome }
import ./throw { Throw }

pub data Scorecard { layout: Layout, best: Throw? = none }
pub Scorecard is Json

// A throw on another site doesn't count. Another of the browser's tabs may just have changed this.
pub fn Scorecard.record(edit self, outcome: Outcome) {
  spec counts = outcome.site == (old @layout).site() and outcome.beats(old @best)
  claim @layout == old @layout
  claim @best == if counts { some(outcome.throw) } else { old @best }

  if outcome.site == @layout.site() and outcome.beats(@best) { @best = outcome.throw }
}

pub fn Scorecard.change_to(edit self, layout: Layout) {
  claim @layout == layout
  claim @best == if layout.is_same_as(old @layout) { old @best } else { none }

  if not layout.is_same_as(@layout) { @best = none }
  @layout = layout
}

pub fn Scorecard.best_percent(self) -> Int? { Outcome(@layout.site(), try @best).percent() }
