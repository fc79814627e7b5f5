// Copies a link to the brood, and opens one that somebody has sent.
import browser
import router
import widgets/toasts
import ../rules/link
import ../state/nest
import ./opening

pub action copy_link() {
  skip if running

  (page, _) = window.location.href.cut('#')
  if await Clipboard.write("{page}#{link.write(nest.brood)}") {
    toasts.show("Copied a link to this brood.", kind: :success)
  } else {
    toasts.show("This browser wouldn't copy the link.", kind: :error)
  }
}

task open_links {
  restart on router.fragment()

  fragment = router.fragment()
  if not fragment.starts_with(link.prefix) { return }
  if link.parse(fragment) is some(shared) {
    opening.offer(shared, "the shared brood")
  } else {
    toasts.show("That link is damaged, so its brood can't be opened.", kind: :error, duration: 0s)
  }

  // With the link gone from the address, a reload keeps any later changes. With nothing else left
  // there, the next link that's pasted in doesn't load the page afresh, which would end Undo.
  router.replace("/")
}
