// Sending a clock to someone as a link, and opening one that was sent.
import browser
import router
import widgets/toasts
import ../rules/link
import ../rules/score { Score }
import ./workshop

pub action copy_link() {
  skip if running

  address = "{window.origin}/#{link.write(workshop.current)}"
  if await Clipboard.write(address) {
    toasts.show("Copied a link to these chimes.", kind: :success)
  } else {
    toasts.show("This browser wouldn’t copy the link.", kind: :error)
  }
}

// The chimes in a link, while they wait for leave to replace someone's own. This isn't asked by
// `dialog.confirm`, which takes a link that's pasted into an open tab for Back, and declines.
pub var offered: Score? = none

task open_link {
  restart on router.fragment()

  fragment = router.fragment()
  if not fragment.starts_with(link.prefix) { return }
  @offered = link.read(fragment)
  if @offered is none {
    toasts.show("That link is damaged, so your chimes were left alone.", kind: :error)
  } else if @offered == workshop.current or workshop.is_example {
    accept_offer()
  }

  // Otherwise a reload would offer the link's chimes again, in place of later changes.
  router.replace("/")
}

pub fn accept_offer() {
  if @offered.take() is some(sent) { workshop.replace_all(sent) }
}

pub fn decline_offer() { @offered = none }
