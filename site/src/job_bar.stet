// The row of jobs, and what the crew knows about the chosen one.
import widgets/tabs
import ./format
import ./game
import ./progress
import ./rules/family { most_umbrellas }
import ./rules/goals
import ./site_tools { SiteTools }
import ./stars { Stars }

pub view JobTabs() {
  <tabs.Tabs
    id="jobs"
    aria-label="Jobs"
    items={progress.tabs}
    selected={game.selected}
    on.select={game.choose_tab(value)}
  >
    view label(tab) {
      match tab {
        :job(job) => <span class="job-number">
          <span class="sr-only">"Job "</span>"{job.number()}"
        </span>
        :yours => <span class="tab-name">"Yours"</span>
        :challenge => <span class="tab-name">"Challenge"</span>
      }
      <span class="job-stars">
        if game.shown_standing(tab).best_stars() is some(count) {
          <Stars count={count}/>
        }
      </span>
    }
  </tabs.Tabs>
}

fn title_and_brief() -> (Text, Text) {
  match game.selected {
    :job(job) => (job.title, job.brief())
    :yours => ("Your Site", "Lay out a site, prove it with a throw, and challenge a friend.")
    :challenge =>
      ("A Friend's Site", "Match their throw for three stars, or beat it and send it back.")
  }
}

pub view Briefing(height: F64?) {
  (title, brief) = title_and_brief()

  <div class="briefing" style.height={if height is some(pixels) { "{pixels}px" } else { none }}>
    <h2>{title}</h2>
    <SiteTools/>
    <p>{brief}</p>
    <ul class="facts" class.editable={game.is_editing}>
      <li>"{format.meters(game.site.path.length())} of path"</li>
      <li>{most_umbrellas(game.site.generations).with_noun("umbrella", "umbrellas")}</li>
      <li>{format.wind(game.site.wind)}</li>
      <li>{format.rain(game.site.slant)}</li>
      if game.is_no_spin { <li>"No spin"</li> }
    </ul>
  </div>
}

pub view Goals() {
  standing = game.shown_standing(game.selected)
  best = standing.best_percent

  <ul class="goals" aria-label="How much to keep dry">
    if standing.goals is some(set) {
      for i, goal in goals.listed(set) key i {
        <li class.met={(best else 0) >= goal}>
          <span class="marks">{"★".repeat(i + 1)}</span>" {goal}%"
        </li>
      }
    } else {
      <li>"Keep {goals.least_par}% dry to set a par."</li>
    }
    if best is some(percent) { <li class="best">"Best {percent}%"</li> }
  </ul>
}
