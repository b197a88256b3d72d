// A layout with a par: a throw that proves how much of its path can be kept dry.
import ./goals { Goals }
import ./layout { Layout }
import ./outcome { Outcome }
import ./throw { Throw }

// The score and the goals are always worked out here, and never taken from a link or from storage.
pub type Challenge {
  pub readonly layout: Layout,
  pub readonly par: Throw,
  pub readonly is_no_spin: Bool,
  pub readonly par_length: Int,
  pub readonly goals: Goals,
}
  claim @par_length == Outcome(@layout.site(), @par).dry_length
  claim goals.set_by(Outcome(@layout.site(), @par).percent()) == some(@goals)
  // The par is a throw that the player is allowed to make.
  claim if @is_no_spin { @par.spin == 0 }

pub fn Challenge.of(layout: Layout, par: Throw, is_no_spin: Bool = false) -> Challenge? {
  claim (result is none)
    == (Outcome(layout.site(), par).percent() < 20 or (is_no_spin and par.spin != 0))
  claim if result is some(made) {
    identical(made.layout, layout) and made.par == par and made.is_no_spin == is_no_spin
  }

  if is_no_spin and par.spin != 0 { return none }
  outcome = Outcome(layout.site(), par)
  Challenge {
    layout,
    par,
    is_no_spin,
    par_length: outcome.dry_length,
    goals: try goals.set_by(outcome.percent()),
  }
}

// Nobody is set a challenge that can't be met, or is given a star for keeping nothing dry.
pub proof fn can_be_met(challenge: Challenge) {
  claim goals.stars_for(challenge.goals, Outcome(challenge.layout.site(), challenge.par).percent())
    == 3
  claim goals.stars_for(challenge.goals, 0) == 0
}

// What a player with this best throw sends on.
pub fn Challenge.passed_on(self, best: Throw?) -> Challenge {
  claim identical(result.layout, @layout) and result.is_no_spin == @is_no_spin
  claim if best is some(throw)
      and (throw.spin == 0 or not @is_no_spin)
      and Outcome(@layout.site(), throw).dry_length > @par_length {
    result.par == throw
  } else {
    result.par == @par
  }

  throw = best else return self
  if @is_no_spin and throw.spin != 0 { return self }
  if not Outcome(@layout.site(), throw).beats(@par) { return self }
  Challenge.of(@layout, throw, is_no_spin: @is_no_spin)
    else panic("a throw that beats a par is good enough to be one")
}
