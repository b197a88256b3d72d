// The player's own site and its best throw, which the browser keeps apart from everything else.
import storage
import ./rules/challenge { Challenge }
import ./rules/jobs { Job }
import ./rules/layout { Layout }
import ./rules/outcome { Outcome }
import ./rules/scorecard { Scorecard }

live saved = storage.slot("your-site", Scorecard { layout: Job.garden.layout() })

pub live card = @saved.value
pub live best_percent = @card.best_percent()

// The best throw is the par, if it's good enough.
pub live challenge = if @card.best is some(best) { Challenge.of(@card.layout, best) } else { none }

pub fn record(outcome: Outcome) { @saved.change(it => it.record(outcome)) }

pub fn start_over(layout: Layout) { @saved.set(Scorecard { layout }) }

pub fn change_to(layout: Layout) { @saved.change(it => it.change_to(layout)) }
