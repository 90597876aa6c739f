// Sending a clock to someone as a link, and opening one that was sent.
import browser
import router
import widgets/toasts
import ../rules/link
import ./offers
import ./saving
import ./workshop

pub action copy_link() {
  skip if running

  address = "{window.origin}/#{link.write(workshop.current)}"
  if await Clipboard.write(address) {
    toasts.show("Copied a link to these chimes.", kind: :success)
  } else {
    toasts.show("This browser wouldn’t copy the link.", kind: :error)
  }
}

task open_link {
  restart on router.fragment()

  fragment = router.fragment()
  if not fragment.starts_with(link.prefix) { return }
  if link.read(fragment) is some(sent) {
    await saving.wait_for_latest()
    offers.make(:link(sent))
  } else {
    toasts.show("That link is damaged, so your chimes were left alone.", kind: :error)
  }

  // Otherwise a reload would offer the link's chimes again, in place of later changes.
  router.replace("/")
}
