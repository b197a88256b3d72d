// Umbrellas All the Way Down: throw one umbrella, and shelter wet concrete with its whole family.
import widgets/tabs
import ./controls { Controls }
import ./game
import ./job_bar { Briefing, Goals, JobTabs }
import ./report { Report }
import ./scene/stage { Stage }

view Page() {
  <main>
    <header class="masthead">
      <h1>"Umbrellas " <span>"All the Way Down"</span></h1>
      <JobTabs/>
    </header>
    <tabs.Panel id="jobs" class="job">
      <Briefing/>
      <Stage/>
      <Goals/>
      <Controls/>
      <div class="verdict" role="status">
        if game.phase == :scored and game.outcome is some(outcome) {
          <Report job={game.job} outcome={outcome}/>
        }
      </div>
    </tabs.Panel>
  </main>
}
