// The card that scores a throw once the rain has done its work.
import icons { Icon }
import widgets/toasts
import ./family_tree { FamilyTree }
import ./format { meters }
import ./game
import ./progress
import ./received
import ./rules/goals { least_par }
import ./rules/ground { Site }
import ./rules/outcome { Outcome }
import ./rules/throw { Throw }
import ./scene/camera
import ./sharing { ShareButton, ShareChallengeButton }
import ./stars { Stars }
import ./tab { Tab }

pub type Spot = top_left | top_right | below

// Where a wide screen has the report, so that it hides no prop, nor what struck or perched on one.
// At its largest, it reaches 6 m in from the picture's side, and down to 1.5 m.
pub fn spot_for(site: Site) -> Spot {
  (left, right) = camera.sides(1.0)
  tall = site.props
    .filter(prop => prop != :truck)
    .flat_map(prop => prop.blocks())
    .filter(block => block.top > 150.0)
  if tall.all(block => block.left > left + 600.0) { return :top_left }
  if tall.all(block => block.right < right - 600.0) { :top_right } else { :below }
}

pub view Report(tab: Tab, outcome: Outcome) {
  standing = progress.standing(tab)
  stars = standing.stars_for(outcome.percent()) else 0
  tally = outcome.tally()

  <div class="report">
    <h3>
      <span class="percent">"{outcome.percent()}% dry"</span> if standing.goals is not none {
        <Stars count={stars}/>
      }
    </h3>
    <p class="remark">{remark(outcome, stars)}</p>
    <FamilyTree family={outcome.family}/>
    <dl>
      <dt>"{outcome.family.open_count()} of {outcome.family.full_size()} opened, sheltering"</dt>
      <dd>{meters(tally.cast)}</dd>
      <dt>"less what missed the path"</dt>
      <dd>{meters(tally.off_path)}</dd>
      <dt>"less overlaps"</dt>
      <dd>{meters(tally.doubled)}</dd>
      <dt class="total">"Dry, of {meters(outcome.site.path.length())}"</dt>
      <dd class="total">{meters(outcome.dry_length)}</dd>
    </dl>
    if standing.goals is none {
      <p class="par">"Keep {least_par}% dry to set a par, and you can share this site."</p>
    } else if tab == :challenge
        and received.challenge is some(sent)
        and outcome.dry_length > sent.par_length {
      <p class="par">"That beat par by {meters(outcome.dry_length - sent.par_length)}."</p>
    }
    <div class="buttons">
      if stars < 3 and standing.hint is some(hint) {
        <button class="small" on.click={take_hint(hint)}>"Hint"</button>
      }
      if tab is :job(job) {
        <ShareButton job={job} throw={outcome.throw}/>
      } else {
        <ShareChallengeButton/>
      }
      if stars > 0 and tab.next_job() is some(next) {
        <button class="small" class.primary={stars == 3} on.click={go_to(next)}>
          "Next job"
          <Icon name={icons.arrow_right}/>
        </button>
      }
    </div>
  </div>
}

fn go_to(tab: Tab) {
  game.choose_tab(tab)
  Window.focus("throw")
}

fn take_hint(hint: Throw) {
  game.set_aim(Throw { ..hint, strength: game.aim.strength })
  toasts.show("The foreman has set your angle and spin. The strength is up to you.")
  Window.focus("throw")
}

// The foreman names whichever did the most harm.
fn remark(outcome: Outcome, stars: Int) -> Text {
  (family, tally) = (outcome.family, outcome.tally())
  if family.open_count() == 0 { return "“It has to open first. Try not to hit anything.”" }
  if outcome.percent() == 100 { return "“Not one drop. I may cry.”" }
  if stars == 3 { return "“Lovely. Put the kettle on.”" }
  if family.open_count() * 4 < family.full_size() * 3 {
    return "“Too many never opened. Mind where you fling them.”"
  }

  if tally.off_path > tally.doubled { return "“That's a lot of very dry mud. Aim for the path.”" }
  if family.full_size() == 1 { return "“That's a lot of path for one umbrella.”" }
  "“They're huddling. Spread them out more.”"
}
