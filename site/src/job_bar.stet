// The row of jobs, and what the crew knows about the chosen one.
import widgets/tabs
import ./format
import ./game
import ./rules/family { most_umbrellas }
import ./rules/jobs { Job }

pub view JobTabs() {
  <tabs.Tabs
    id="jobs"
    aria-label="Jobs"
    items={Job.all}
    selected={game.job}
    on.select={game.choose_job(value)}
  >
    view label(job) { <span class="job-number">"{job.number()}"</span> }
  </tabs.Tabs>
}

pub view Briefing() {
  <div class="briefing">
    <h2>{game.job.title}</h2>
    <p>{game.job.brief()}</p>
    <ul class="facts">
      <li>"{format.meters(game.site.path.length())} of path"</li>
      <li>"{most_umbrellas(game.site.generations)} umbrellas"</li>
      <li>{format.wind(game.site.wind)}</li>
      <li>{format.rain(game.site.slant)}</li>
    </ul>
  </div>
}
