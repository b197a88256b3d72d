// The state of play. A throw is worked out in full as it's made, and then played back.
import ./progress { Standing }
import ./received
import ./rules/launch { ticks_per_second }
import ./rules/outcome { Outcome }
import ./rules/throw { Throw }
import ./sound
import ./tab { Tab }

pub type Phase = aiming | flying | raining | scored | editing

const downpour = 2200ms
pub const first_aim = Throw { angle: 45, strength: 65, spin: 0 }

pub var selected = Tab.job(progress.first_job_without_stars())
var wanted_aim = starting_aim(@selected)
pub var has_aimed = false
pub var phase = Phase.aiming

// The latest throw on this site, and how far its playback has got.
pub var outcome: Outcome? = none
pub var tick = 0.0

// The best and the goals before that throw.
var earlier_standing: Standing? = none

pub live layout = progress.layout_of(@selected)
pub live site = @layout.site()
pub live is_no_spin = @selected == :challenge and received.is_no_spin

// Whatever has set the aim, and whenever it did, a no-spin challenge takes the spin off here.
pub live aim = @wanted_aim.as_allowed(@is_no_spin)

pub live whole_tick = @tick.floor().to_int_clamped(0, Int.max_value())
pub live is_playing = @phase is :flying | :raining
pub live is_editing = @phase == :editing
pub live is_wet = @phase is :raining | :scored

// A proof can't read the page's state, so this is checked after each event of every test.
tested claim if @selected == :challenge and received.challenge?.is_no_spin == true {
  @aim.spin == 0 and (@outcome?.throw.spin else 0) == 0
}

fn starting_aim(chosen: Tab) -> Throw { progress.standing(chosen).best else first_aim }

// A throw is saved as it's made, but mustn't give its score away while it's being played back.
pub fn shown_standing(of: Tab) -> Standing {
  if @is_playing and of == @selected and @earlier_standing is some(earlier) { return earlier }
  progress.standing(of)
}

pub fn choose_tab(chosen: Tab) {
  if chosen == @selected { return }
  start_on(chosen, starting_aim(chosen))
}

pub fn start_on(chosen: Tab, throw: Throw) {
  forget_throw()
  @phase = :aiming
  @selected = chosen
  @wanted_aim = throw
}

fn forget_throw() {
  play.stop()
  if not @is_editing { @phase = :aiming }
  @outcome = none
}

// The site may have been changed here, or in another of the browser's tabs.
task forget_throw_on_old_site {
  restart on @site

  if @outcome is some(thrown) and thrown.site != @site { forget_throw() }
}

// Another of the browser's tabs may have opened a no-spin link to the same site.
task forget_throw_with_spin {
  run while @is_no_spin

  if @outcome is some(thrown) and thrown.throw.spin != 0 { forget_throw() }
}

task leave_lost_challenge {
  run while not progress.tabs.has(@selected)

  choose_tab(:yours)
}

// The last throw stays in the picture, where it landed, to lay the site out by.
pub fn start_editing() {
  play.stop()
  if @outcome is some(thrown) { @tick = last_tick(thrown) }
  @phase = :editing
}

pub fn stop_editing() { @phase = :aiming }

// A throw that's in the air isn't affected, so the next can be lined up while it lands.
pub fn set_aim(throw: Throw) {
  if @is_editing { return }
  @wanted_aim = throw
  @has_aimed = true
  if @phase == :scored { @phase = :aiming }
}

// All that set_aim changes, so that a drag can be undone.
pub type Checkpoint { aim: Throw, has_aimed: Bool, is_scored: Bool }

pub fn checkpoint() -> Checkpoint {
  Checkpoint { aim: @aim, has_aimed: @has_aimed, is_scored: @phase == :scored }
}

// The checkpoint has to be from this site. A throw that has been made since isn't affected.
pub fn go_back_to(earlier: Checkpoint) {
  @wanted_aim = earlier.aim
  @has_aimed = earlier.has_aimed
  if earlier.is_scored and @phase == :aiming { @phase = :scored }
}

pub fn throw_or_skip() {
  if @is_editing { return }
  if not @is_playing { return play() }
  play.stop()
  finish()
}

action play() {
  restart if running

  thrown = Outcome(@site, @aim)
  @earlier_standing = progress.standing(@selected)
  progress.record(@selected, thrown)

  end = last_tick(thrown)
  @outcome = thrown
  @tick = 0.0
  @phase = :flying
  sound.whoosh()

  var last_frame = await Window.next_frame()
  while @tick < end {
    now = await Window.next_frame()
    tick_before = @whole_tick

    // A hidden tab gets no frames, so a long gap counts as a short one.
    @tick += min(now - last_frame, 100.0) / 1000.0 * ticks_per_second
    last_frame = now
    sound.fates(thrown.family, tick_before, @whole_tick)
  }

  @phase = :raining
  sound.patter(downpour)
  await sleep(downpour)
  finish()
}

// The extra ticks let an umbrella finish opening, even if it was snagged at once.
fn last_tick(thrown: Outcome) -> F64 { F64(thrown.family.rest_tick() + 20) }

fn finish() {
  thrown = @outcome else return
  @tick = last_tick(thrown)
  @phase = :scored
  sound.fanfare(progress.standing(@selected).stars_for(thrown.percent()) else 0)
}
