// The best throw on each tab, which the browser keeps. Only the throw is saved, since the same
// throw always has the same outcome.
import json { Json }
import storage
import ./received
import ./rules/goals { Goals }
import ./rules/jobs { Job }
import ./rules/layout { Layout }
import ./rules/outcome { Outcome }
import ./rules/throw { Throw }
import ./tab { Tab }
import ./yours

// The keys are the jobs' names.
data Bests { throws: Map<Text, Throw> = Map() }
Bests is Json

live saved = storage.slot("best-throws", Bests {})

live percents =
  Job.all.map(job => best_throw(job).map(throw => Outcome(job.site(), throw).percent()))

fn best_throw(job: Job) -> Throw? { @saved.value.throws.get(job.name) }

pub fn first_job_without_stars() -> Job {
  Job.all.first_where(job => standing(:job(job)).best_stars() == 0) else :garden
}

pub live tabs: List<Tab> = Job.all.map(job => Tab.job(job))
  + if received.challenge is none { [Tab.yours] } else { [Tab.yours, Tab.challenge] }

pub fn layout_of(tab: Tab) -> Layout {
  match tab {
    :job(job) => job.layout()
    :yours => yours.card.layout

    // There's none only if storage has just been cleared or damaged, and the game then moves on.
    :challenge => received.challenge?.layout else yours.card.layout
  }
}

// How the player is doing on a tab. The hint is a throw that meets all the goals.
pub data Standing { best: Throw?, best_percent: Int?, goals: Goals?, hint: Throw? }

// These are none where there are no goals.
pub fn Standing.stars_for(self, percent: Int) -> Int? { goals.stars_for(try @goals, percent) }

pub fn Standing.best_stars(self) -> Int? { @stars_for(@best_percent else 0) }

pub fn standing(tab: Tab) -> Standing {
  match tab {
    :job(job) => Standing {
      best: best_throw(job),
      best_percent: @percents[Int(job)],
      goals: job.goals,
      hint: job.foreman_throw,
    }
    :yours => Standing {
      best: yours.card.best,
      best_percent: yours.best_percent,
      goals: yours.challenge?.goals,
      hint: yours.challenge?.par,
    }
    :challenge => Standing {
      best: received.best,
      best_percent: received.best_percent,
      goals: received.challenge?.goals,
      hint: received.challenge?.par,
    }
  }
}

pub fn record(tab: Tab, outcome: Outcome) {
  match tab {
    :job(job) => record_job(job, outcome)
    :yours => yours.record(outcome)
    :challenge => received.record(outcome)
  }
}

fn record_job(job: Job, outcome: Outcome) {
  @saved.change(it => {
    if outcome.beats(it.throws.get(job.name)) { it.throws[job.name] = outcome.throw }
  })
}
