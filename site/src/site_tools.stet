// The buttons beside a site's name.
import icons { Icon }
import widgets/dialog
import ./editor
import ./game
import ./rules/layout { Layout }
import ./sharing { ShareChallengeButton }
import ./yours

pub view SiteTools() {
  <div class="site-tools">
    if game.selected != :yours {
      <button class="small" on.click={copy_to_yours(game.layout)}>
        <Icon name={icons.copy_plus}/>
        "Copy to Yours"
      </button>
    } else if not game.is_editing {
      <button class="small" on.click={editor.begin()}><Icon name={icons.pencil}/>"Edit"</button>
    }
    if not game.is_editing { <ShareChallengeButton/> }
    if game.selected == :yours and not game.is_editing {
      <label>
        <input
          type="checkbox"
          checked={yours.shares_no_spin}
          on.change={yours.set_shares_no_spin(checked)}
        />
        "No spin"
      </label>
    }
  </div>
}

action copy_to_yours(layout: Layout) {
  skip if running

  detail = "It replaces the site that's there, and you'll need a new throw to set its par."
  if await dialog.confirm(
    "Copy this site to Yours?",
    detail: detail,
    accept: "Copy",
    is_destructive: true,
  ) {
    yours.start_over(layout)
    game.start_on(:yours, game.aim)
    Window.focus("throw")
  }
}
