// Copies a link to the brood, and opens one that somebody has sent.
import browser
import router
import widgets/dialog
import widgets/toasts
import ../rules/brood { Brood }
import ../rules/link
import ../state/nest
import ../state/player

// A brood from a link, which is waiting for leave to replace the person's own.
var offered: Brood? = none

pub action copy_link() {
  skip if running

  (page, _) = window.location.href.cut('#')
  if await Clipboard.write("{page}#{link.write(nest.brood)}") {
    toasts.show("Copied a link to this brood.", kind: :success)
  } else {
    toasts.show("This browser wouldn't copy the link.", kind: :error)
  }
}

task open_links {
  restart on router.fragment()

  fragment = router.fragment()
  if not fragment.starts_with(link.prefix) { return }
  if link.parse(fragment) is some(shared) {
    if nest.has_own_brood and shared != nest.brood {
      @offered = shared
    } else {
      player.open(shared)
    }
  } else {
    toasts.show("That link is damaged, so its brood can't be opened.", kind: :error, duration: 0s)
  }

  // With the link gone from the address, a reload keeps any later changes.
  router.replace("?")
}

fn accept_offer() {
  if @offered.take() is some(shared) { player.open(shared) }
}

// `dialog.confirm` won't do here. It takes a link that's pasted into an open tab for Back, and
// declines.
pub view Offer() {
  if @offered is not none {
    <dialog.AlertDialog
      class="confirm"
      aria-label="Open the shared brood?"
      on.close={@offered = none}
    >
      <h2>"Open the shared brood?"</h2>
      <p>"It takes the place of yours. Undo brings yours back until you leave the page."</p>
      <div class="confirm-buttons">
        <button on.click={@offered = none}>"Keep mine"</button>
        <button class="primary" on.click={accept_offer()}>"Open it"</button>
      </div>
    </dialog.AlertDialog>
  }
}
