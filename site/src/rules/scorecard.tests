import ./jobs { Job }
import ./layout { Plan }
import ./samples { allowed, lamp_and_barrow }

const fine = Throw { angle: 50, strength: 80, spin: 0 }

test "a card keeps the better throw, and none from another site" {
  var card = Scorecard { layout: allowed(lamp_and_barrow) }
  card.record(Outcome(Job.garden.site(), Job.garden.foreman_throw))
  expect card.best is none
  card.record(Outcome(card.layout.site(), fine))
  card.record(Outcome(card.layout.site(), Throw { angle: 45, strength: 65, spin: 0 }))
  expect card.best == fine and card.best_percent() == 79
}

test "the best outlasts a change to the props' order, and no other" {
  plan = lamp_and_barrow
  var card = Scorecard { layout: allowed(plan), best: fine }
  card.change_to(allowed(Plan { ..plan, pieces: plan.pieces.reversed() }))
  expect card.best == fine
  card.change_to(
    allowed(
      each(
        Plan { ..plan, from: 610 },
        Plan { ..plan, wind: 50 },
        Plan { ..plan, generations: 5 },
        Plan { ..plan, pieces: plan.pieces[..1] },
        Plan { ..plan, pieces: plan.pieces + [layout.post(1650, 100)] },
      )
    )
  )

  expect card.best is none
}

test "a saved card whose site breaks a limit can't be read" {
  card = Scorecard { layout: allowed(lamp_and_barrow), best: fine }
  expect json.try_decode<Scorecard>(json.encode(card)) == card
  expect json.try_decode<Scorecard>(json.encode(card).replace("1200", "800")) is none
}
