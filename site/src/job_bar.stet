// The row of jobs, and what the crew knows about the chosen one.
import widgets/tabs
import ./format
import ./game
import ./rules/family { most_umbrellas }
import ./rules/jobs { Job }
import ./stars { Stars }

pub view JobTabs() {
  <tabs.Tabs
    id="jobs"
    aria-label="Jobs"
    items={Job.all}
    selected={game.job}
    on.select={game.choose_job(value)}
  >
    view label(job) {
      <span class="job-number"><span class="sr-only">"Job "</span>"{job.number()}"</span>
      <span class="job-stars"><Stars count={job.stars_for(game.shown_best(job) else 0)}/></span>
    }
  </tabs.Tabs>
}

pub view Briefing() {
  <div class="briefing">
    <h2>{game.job.title}</h2>
    <p>{game.job.brief()}</p>
    <ul class="facts">
      <li>"{format.meters(game.site.path.length())} of path"</li>
      <li>"{most_umbrellas(game.site.generations)} umbrellas"</li>
      <li>{format.wind(game.site.wind)}</li>
      <li>{format.rain(game.site.slant)}</li>
    </ul>
  </div>
}

pub view Goals() {
  best = game.shown_best(game.job)

  <ul class="goals" aria-label="How much to keep dry">
    for i, goal in game.job.goal_list() key i {
      <li class.met={(best else 0) >= goal}>
        <span class="marks">{"★".repeat(i + 1)}</span>" {goal}%"
      </li>
    }
    if best is some(percent) { <li class="best">"Best {percent}%"</li> }
  </ul>
}
