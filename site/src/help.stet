import icons { Icon }
import widgets/dialog
import widgets/shortcuts
import ./keys

pub view Help() {
  var is_open = false

  <button
    class="ghost icon"
    aria-label="How to play"
    data-tip="How to play"
    on.click={@is_open = true}
  >
    <Icon name={icons.circle_question_mark}/>
  </button>
  if @is_open {
    <dialog.Dialog class="help" aria-label="The rules" on.close={@is_open = false}>
      // Otherwise the focus would go to the button at the end, and scroll the rules out of sight.
      <h2 tabindex="-1" autofocus>"One very odd umbrella"</h2>
      <p>"The concrete is wet, the rain is coming, and you have one throw."</p>
      <ul>
        <li>
          "At the top of its flight an umbrella opens, and flings two smaller ones along its ribs. They do the same, until the last generation."
        </li>
        <li>
          "One that strikes something first stays shut, and releases none. One that's flung downward has no top to reach, so it just dives."
        </li>
        <li>
          "Angle and strength choose where it opens, and a harder throw flings the children further. Spin turns the ribs, and leaves each canopy leaning."
        </li>
        <li>
          "Only open canopies stop the rain, and it slants. Your score is the length of path that stays dry, with overlaps counted once."
        </li>
        <li>
          "On Yours, press Edit and lay out a site of your own, by its knobs or its numbers. Your best throw there is its par, once it keeps 20% dry, and Share then challenges a friend to match it."
        </li>
        <li>
          "Tick No spin before you Share, and your friend has only angle and strength to set. Their par is your best throw without spin."
        </li>
      </ul>
      <shortcuts.Sheet class="keys" commands={keys.commands}/>
      <button class="primary" on.click={@is_open = false}>"Back to work"</button>
    </dialog.Dialog>
  }
}
