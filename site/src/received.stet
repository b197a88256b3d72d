// The latest challenge that a link brought, and the player's best throw at it. The browser keeps
// them apart from everything else.
import json { Json }
import storage
import ./rules/challenge { Challenge }
import ./rules/outcome { Outcome }
import ./rules/scorecard { Scorecard }
import ./rules/throw { Throw }

data Received { card: Scorecard, par: Throw }
Received is Json

live saved = storage.slot<Received?>("challenge", none)

// What's saved is held to the same rules as a link.
pub live challenge = if @saved.value is some(it) {
  Challenge.of(it.card.layout, it.par)
} else {
  none
}

pub live best = @saved.value?.card.best
pub live best_percent = @saved.value?.card.best_percent()

pub fn accept(sent: Challenge) {
  @saved.change(it => {
    var card = it?.card else Scorecard { layout: sent.layout }
    card.change_to(sent.layout)
    it = Received { card, par: sent.par }
  })
}

pub fn record(outcome: Outcome) {
  @saved.change(it => if edit it is some(held) { held.card.record(outcome) })
}
