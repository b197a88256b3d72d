import ./jobs { Job }
import ./layout { Plan }
import ./samples { allowed, lamp_and_barrow }

const fine = Throw { angle: 50, strength: 80, spin: 0 }

test "a card keeps the better throw, and none from another site" {
  var card = Scorecard { layout: allowed(lamp_and_barrow) }
  card.record(Outcome(Job.garden.site(), Job.garden.foreman_throw))
  expect card.best is none
  card.record(Outcome(card.layout.site(), fine))
  card.record(Outcome(card.layout.site(), Throw { angle: 45, strength: 65, spin: 0 }))
  expect card.best == fine and card.best_percent() == 79
}

test "the best outlasts a change to the props' order, and no other" {
  plan = lamp_and_barrow
  var card = Scorecard { layout: allowed(plan), best: fine }
  card.change_to(allowed(Plan { ..plan, pieces: plan.pieces.reversed() }))
  expect card.best == fine
  card.change_to(
    allowed(
      each(
        Plan { ..plan, from: 610 },
        Plan { ..plan, wind: 50 },
        Plan { ..plan, generations: 5 },
        Plan { ..plan, pieces: plan.pieces[..1] },
        Plan { ..plan, pieces: plan.pieces + [layout.post(1650, 100)] },
      )
    )
  )

  expect card.best is none
}

test "a saved card whose site breaks a limit can't be read" {
  card = Scorecard { layout: allowed(lamp_and_barrow), best: fine }
  expect json.try_decode<Scorecard>(json.encode(card)) == card
  expect json.try_decode<Scorecard>(json.encode(card).replace("1200", "800")) is none
}

// They keep 6.86, 6.34, 5.67, 3.78 and 3.53 m dry, and the last two keep none.
const ranked: List<Throw> = [
  Throw.nearest(30, 85, 0), fine, Throw.nearest(50, 80, 25), Throw.nearest(45, 65, 25),
  Throw.nearest(45, 65, 0), Throw.nearest(85, 20, 0), Throw.nearest(85, 20, 5),
]

test "a card keeps the best throw without spin too, in whatever order they're made" {
  made = [each(0..7), each(0..7), each(0..7)].map(rank => ranked[rank])
  var card = Scorecard { layout: allowed(lamp_and_barrow) }
  site = card.layout.site()
  for throw in made { card.record(Outcome(site, throw)) }
  by_score = made.sorted_by(throw => -Outcome(site, throw).dry_length)
  expect card.best_for(false) == by_score.first()
  expect card.best_for(true) == by_score.first_where(throw => throw.spin == 0)
}

test "the best without spin goes with its site, and can't be read back with spin" {
  (spun, unspun) = (Throw.nearest(50, 80, 25), Throw.nearest(45, 65, 0))
  var card = Scorecard { layout: allowed(lamp_and_barrow), best: unspun }
  card.record(Outcome(card.layout.site(), spun))
  expect card.best_percent() == 70 and card.best_percent(is_no_spin: true) == 44
  expect json.try_decode<Scorecard>(json.encode(card)) == card
  expect json.try_decode<Scorecard>(json.encode(card).replace(`"spin":0`, `"spin":5`)) is none

  card.change_to(allowed(Plan { ..lamp_and_barrow, from: 610 }))
  card.record(Outcome(card.layout.site(), spun))
  expect card.best_for(true) is none
}
