// The percentages of a path to keep dry for one, two and three stars.
pub type Goals = (Int, Int, Int)

pub const least_par = 20

pub fn listed(goals: Goals) -> List<Int> { [goals.0, goals.1, goals.2] }

pub fn stars_for(goals: Goals, percent: Int) -> Int {
  require goals.0 < goals.1 < goals.2
  claim 0 <= result <= 3
  claim (result >= 1) == (percent >= goals.0)
  claim (result >= 2) == (percent >= goals.1)
  claim (result == 3) == (percent >= goals.2)

  listed(goals).count(goal => percent >= goal)
}

// The goals that a throw with this score sets, if it's good enough to be a par.
pub fn set_by(percent: Int) -> Goals? {
  claim (result is none) == (percent < 20)
  claim if result is some((one, two, three)) {
    (one - 1) * 100 < percent * 60 <= one * 100
      and (two - 1) * 100 < percent * 80 <= two * 100
      and three == percent
      and 0 < one < two < three
  }

  if percent < least_par { return none }
  ((percent * 60).ceil_div(100), (percent * 80).ceil_div(100), percent)
}

test set_by {
  19 => none
  20 => some((12, 16, 20))
  44 => some((27, 36, 44))
  99 => some((60, 80, 99))
}
