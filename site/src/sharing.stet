// Links that line up a throw for a friend.
import browser
import router
import widgets/toasts
import ./game
import ./rules/jobs { Job }
import ./rules/link
import ./rules/throw { Throw }

action copy_link(job: Job, throw: Throw) {
  skip if running

  address = "{window.location.origin}{window.location.pathname}?throw={link.write(job, throw)}"
  if await Clipboard.write(address) {
    toasts.show("A link to this throw is copied.", kind: :success)
  } else {
    toasts.show("Copy this link: {address}", duration: 30s)
  }
}

task follow_link {
  code = router.query("throw") else return

  // The link is used up, so that a reload doesn't lead back to it.
  router.replace("?")
  (job, throw) = link.parse(code) else {
    toasts.show("That link doesn't hold a throw.", kind: :warning)
    return
  }

  game.choose_tab(:job(job))
  game.set_aim(throw)
  invite_throw()
}

// Only a notice that has a button can be taken back, which is done by stopping this.
action invite_throw() {
  restart if running

  notice = "Your friend's throw is lined up. Press Throw to see it."
  if await toasts.show_with_button(notice, "Go", duration: 5s) { game.throw_or_skip() }
}

task withdraw_invitation {
  run while game.is_playing

  invite_throw.stop()
}

pub view ShareButton(job: Job, throw: Throw) {
  <button class="small" on.click={copy_link(job, throw)}>"Share"</button>
}
