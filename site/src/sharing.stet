// Links that line up a throw for a friend, or set them a challenge.
import browser
import router
import widgets/toasts
import ./game
import ./received
import ./rules/challenge { Challenge }
import ./rules/challenge_link
import ./rules/goals { least_par }
import ./rules/jobs { Job }
import ./rules/link
import ./rules/throw { Throw }
import ./yours

// The link's parameter is named for what it holds, which is "throw" or "challenge".
action copy_link(holds: Text, code: Text, remark: Text = "") {
  skip if running

  address = "{window.location.origin}{window.location.pathname}?{holds}={code}"
  if await Clipboard.write(address) {
    toasts.show("{remark}A link to this {holds} is copied.", kind: :success)
  } else {
    toasts.show("{remark}Copy this link: {address}", duration: 30s)
  }
}

task follow_link {
  (challenge, throw) = (router.query("challenge"), router.query("throw"))
  if challenge is none and throw is none { return }

  // The link is used up, so that a reload doesn't lead back to it.
  router.replace("?")
  if challenge is some(code) {
    open_challenge(code)
  } else if throw is some(code) {
    line_up_throw(code)
  }
}

fn open_challenge(code: Str) {
  sent = challenge_link.parse(code) else {
    toasts.show("That link is damaged, or doesn't hold a fair challenge.", kind: :warning)
    return
  }

  received.accept(sent)
  game.start_on(:challenge, game.first_aim)
}

fn line_up_throw(code: Str) {
  (job, throw) = link.parse(code) else {
    toasts.show("That link doesn't hold a throw.", kind: :warning)
    return
  }

  game.choose_tab(:job(job))
  game.set_aim(throw)
  invite_throw()
}

// Only a notice that has a button can be taken back, which is done by stopping this.
action invite_throw() {
  restart if running

  notice = "Your friend's throw is lined up. Press Throw to see it."
  if await toasts.show_with_button(notice, "Go", duration: 5s) { game.throw_or_skip() }
}

task withdraw_invitation {
  run while game.is_playing

  invite_throw.stop()
}

pub view ShareButton(job: Job, throw: Throw) {
  <button class="small" on.click={copy_link("throw", link.write(job, throw))}>"Share"</button>
}

live challenge_to_send: Challenge? = match game.selected {
  :job(_) => none
  :yours => yours.challenge_to_share
  :challenge => received.challenge?.passed_on(received.best)
}

// Share shows once there's a par, so there's nothing to send only if No spin has ruled that out.
fn share_challenge() {
  challenge = @challenge_to_send else {
    toasts.show(
      "To share this with No spin, first keep {least_par}% dry with a throw that has none.",
      kind: :warning,
    )
    return
  }

  has_other_par = game.selected == :yours and yours.card.best != challenge.par
  remark = if has_other_par { "The par is your best throw without spin. " } else { "" }
  copy_link("challenge", challenge_link.write(challenge), remark: remark)
}

// It doesn't appear during the throw that sets the first par, which would give that away.
pub view ShareChallengeButton() {
  if game.selected is :yours | :challenge and game.shown_standing(game.selected).goals is not none {
    <button class="small" on.click={share_challenge()}>"Share"</button>
  }
}
