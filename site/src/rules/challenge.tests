import ./jobs { Job }
import ./layout { Plan, post }
import ./samples { allowed, lamp_and_barrow }

fn score(plan: Plan, angle: Int, strength: Int, spin: Int) -> (Int, Goals)? {
  challenge = try Challenge.of(allowed(plan), Throw.nearest(angle, strength, spin))
  (challenge.par_length, challenge.goals)
}

test "the goals come from the par's own score" {
  expect score(Job.garden.layout().plan, 53, 77, 25) == some((644, (60, 80, 99)))
  expect score(lamp_and_barrow, 45, 65, 0) == some((353, (27, 36, 44)))
  expect score(lamp_and_barrow, 50, 80, 0) == some((634, (48, 64, 79)))
  expect score(lamp_and_barrow, 30, 85, 0) == some((686, (51, 68, 85)))
}

test "a par has to score 20%" {
  bare = Plan { from: 400, to: 1250, pieces: [], wind: 0, slant: 0, generations: 1 }
  expect score(bare, 45, 65, 0) == some((170, (12, 16, 20)))
  expect score(Plan { ..bare, to: 1260 }, 45, 65, 0) is none

  blocked = Plan { ..lamp_and_barrow, pieces: lamp_and_barrow.pieces + [post(700, 650)] }
  expect score(blocked, 50, 80, 0) is none
}

fn par_passed_on(plan: Plan, par: Throw, best: Throw?) -> Throw? {
  Challenge.of(allowed(plan), par)?.passed_on(best).par
}

test "only a best that beats the par is passed on in its place" {
  (worse, par, better) =
    (Throw.nearest(45, 65, 0), Throw.nearest(50, 80, 0), Throw.nearest(30, 85, 0))
  expect par_passed_on(lamp_and_barrow, par, better) == better
  expect par_passed_on(
    lamp_and_barrow,
    par,
    each(none, some(worse), some(Throw.nearest(85, 20, 0))),
  ) == par
}

test "a best that only ties with the par isn't passed on" {
  bare = Plan { from: 400, to: 1250, pieces: [], wind: 0, slant: 0, generations: 1 }
  (par, equal) = (Throw.nearest(45, 65, 0), Throw.nearest(45, 64, 0))
  expect score(bare, 45, 64, 0) == score(bare, 45, 65, 0)
  expect par_passed_on(bare, par, equal) == par
}

test "a no-spin challenge has no par with spin, and is passed on as one" {
  (site, par) = (allowed(lamp_and_barrow), Throw.nearest(45, 65, 0))
  (spun, better) = (Throw.nearest(50, 80, 25), Throw.nearest(30, 85, 0))
  expect Challenge.of(site, spun) is not none and Challenge.of(site, spun, is_no_spin: true) is none

  sent = Challenge.of(site, par, is_no_spin: true) else panic("it scores 44%")
  expect sent.passed_on(spun) == sent
  expect sent.passed_on(better) == Challenge.of(site, better, is_no_spin: true)
  expect par_passed_on(lamp_and_barrow, par, spun) == spun
}
