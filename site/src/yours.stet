// The player's own site and its best throw, which the browser keeps apart from everything else.
import storage
import ./rules/jobs { Job }
import ./rules/layout { Layout }
import ./rules/outcome { Outcome }
import ./rules/scorecard { Scorecard }

live saved = storage.slot("your-site", Scorecard { layout: Job.garden.layout() })

pub live card = @saved.value
pub live best_percent = @card.best_percent()
pub live challenge = @card.challenge()

// The checkbox isn't part of the site, so it outlasts every change to that.
live no_spin = storage.slot("share-no-spin", false)

pub live shares_no_spin = @no_spin.value

pub live challenge_to_share = if @shares_no_spin {
  @card.challenge(is_no_spin: true)
} else {
  @challenge
}

pub fn set_shares_no_spin(is_ticked: Bool) { @no_spin.set(is_ticked) }

pub fn record(outcome: Outcome) { @saved.change(it => it.record(outcome)) }

pub fn start_over(layout: Layout) { @saved.set(Scorecard { layout }) }

pub fn change_to(layout: Layout) { @saved.change(it => it.change_to(layout)) }
