// The latest challenge that a link brought, and the player's best throw at it. The browser keeps
// them apart from everything else.
import json { Json }
import storage
import ./rules/challenge { Challenge }
import ./rules/outcome { Outcome }
import ./rules/scorecard { Scorecard }
import ./rules/throw { Throw }

data Received { card: Scorecard, par: Throw, is_no_spin: Bool = false }
Received is Json

live saved = storage.slot<Received?>("challenge", none)

// What's saved is held to the same rules as a link.
pub live challenge = if @saved.value is some(it) {
  Challenge.of(it.card.layout, it.par, is_no_spin: it.is_no_spin)
} else {
  none
}

pub live is_no_spin = @challenge?.is_no_spin else false

// A best with spin, from an ordinary link to the same site, is kept for the next such link.
pub live best = @saved.value?.card.best_for(@is_no_spin)
pub live best_percent = @saved.value?.card.best_percent(is_no_spin: @is_no_spin)

pub fn accept(sent: Challenge) {
  @saved.change(it => {
    var card = it?.card else Scorecard { layout: sent.layout }
    card.change_to(sent.layout)
    it = Received { card, par: sent.par, is_no_spin: sent.is_no_spin }
  })
}

pub fn record(outcome: Outcome) {
  @saved.change(it => if edit it is some(held) { held.card.record(outcome) })
}
