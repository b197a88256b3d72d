import ./outcome { Outcome }

test "the foreman's throw earns three stars on every job" {
  for job in Job.all {
    expect goals.stars_for(job.goals, Outcome(job.site(), job.foreman_throw).percent()) == 3
  }
}

test "a star is earned by meeting its goal exactly" {
  percents = [0, 54, 55, 74, 75, 91, 92, 100]
  expect percents.map(percent => goals.stars_for(Job.garden.goals, percent))
    == [0, 0, 1, 1, 2, 2, 3, 3]
}

test "any throw on any job comes to rest within twenty seconds" (job: Job, attempt: Throw) {
  expect Outcome(job.site(), attempt).family.rest_tick() < 20 * 60
}

test "the most extreme throws come to rest within twenty seconds on every job" {
  attempt = throw(each(10, 85), each(20, 100), each(-120, 0, 120))
  for job in Job.all {
    expect Outcome(job.site(), attempt).family.rest_tick() < 20 * 60
  }
}

expect Job.garden.next() == Job.school and Job.mile.next() is none
