// The best throw on each job, which the browser keeps. Only the throw is saved, since the same
// throw always has the same outcome.
import json { Json }
import storage
import ./rules/jobs { Job }
import ./rules/outcome { Outcome }
import ./rules/throw { Throw }

// The keys are the jobs' names.
data Bests { throws: Map<Text, Throw> = Map() }
Bests is Json

live saved = storage.slot("best-throws", Bests {})

live percents =
  Job.all.map(job => best_throw(job).map(throw => Outcome(job.site(), throw).percent()))

pub fn best_throw(job: Job) -> Throw? { @saved.value.throws.get(job.name) }

pub fn best_percent(job: Job) -> Int? { @percents[Int(job)] }

fn stars(job: Job) -> Int { job.stars_for(best_percent(job) else 0) }

pub fn first_job_without_stars() -> Job { Job.all.first_where(job => stars(job) == 0) else :garden }

pub fn record(job: Job, outcome: Outcome) {
  @saved.change(it => {
    if outcome.beats(it.throws.get(job.name)) { it.throws[job.name] = outcome.throw }
  })
}
