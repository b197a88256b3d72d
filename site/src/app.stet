// Umbrellas All the Way Down: throw one umbrella, and shelter wet concrete with its whole family.
import widgets/dialog
import widgets/tabs
import widgets/toasts
import widgets/tooltips
import ./controls { Controls }
import ./edit_panel { EditPanel }
import ./editor
import ./game
import ./held_heights
import ./help { Help }
import ./job_bar { Briefing, Goals, JobTabs }
import ./keys
import ./presses  // Nothing calls it, but its task listens from the start.
import ./progress
import ./report { Report }
import ./scene/stage { Stage }
import ./sound { SoundButton }
import ./yours

// The player can leave at any moment of a flight, so a throw is saved before it's played back.
claim before Window.next_frame() { progress.record called }

// A copy never replaces the player's own site unless they've agreed.
claim before yours.start_over(_) { dialog.confirm returned true }

// Nothing else changes that site but its editor, so no link can.
claim never uses yours.change_to except [editor.propose]

// Whatever is played on Yours or a challenge, a job's best comes only of a throw on that job's
// site.
claim before progress.record_job(job, outcome) { identical(outcome.site, job.site()) }

view Page() {
  <main style.min-height="{held_heights.whole_page else 0.0}px" on.keydown={keys.press(event)}>
    <header class="masthead">
      <h1>"Umbrellas " <span>"All the Way Down"</span></h1>
      <JobTabs/>
      <div class="tools"><SoundButton/><Help/></div>
    </header>
    <tabs.Panel id="jobs" class="job" class.editing={game.is_editing}>
      <Briefing height={held_heights.briefing}/>
      <Stage/>
      <Goals/>
      if game.is_editing { <EditPanel/> } else { <Controls/> }
      <div class="verdict {report.spot_for(game.site).name}" role="status">
        if game.phase == :scored and game.outcome is some(outcome) {
          <Report tab={game.selected} outcome={outcome}/>
        }
      </div>
    </tabs.Panel>
    <dialog.ConfirmDialog/>
    <toasts.ToastList/>
    <tooltips.Tooltips/>
  </main>
}
