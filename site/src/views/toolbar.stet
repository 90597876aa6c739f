// The buttons that act on the whole clock.
import icons { Icon }
import widgets/dialog
import widgets/menus
import widgets/toasts
import ../rules/examples { Example }
import ../state/links
import ../state/workshop

fn open_example(example: Example) {
  if example.score() == workshop.current { return }
  workshop.replace_all(example.score())
  toasts.show("Opened “{example.title}”. Undo brings back the chimes that you had.")
}

pub view Toolbar() {
  <div class="row toolbar">
    <button
      class="ghost icon"
      aria-label="Undo"
      data-tip="Undo"
      disabled={not workshop.can_undo}
      on.click={workshop.undo_change()}
    >
      <Icon name={icons.undo_2}/>
    </button>
    <button
      class="ghost icon"
      aria-label="Redo"
      data-tip="Redo"
      disabled={not workshop.can_redo}
      on.click={workshop.redo_change()}
    >
      <Icon name={icons.redo_2}/>
    </button>
    <menus.Menu class="ghost">
      view label() { "Start from" <Icon name={icons.chevron_down}/> }
      for example in Example.all {
        <menus.MenuItem on.click={open_example(example)}>{example.title}</menus.MenuItem>
      }
    </menus.Menu>
    <button class="ghost" on.click={links.copy_link()}><Icon name={icons.link}/>"Copy link"</button>
  </div>
  if links.offered is not none { <Offer/> }
}

view Offer() {
  <dialog.AlertDialog class="confirm" aria-label="Open the link" on.close={links.decline_offer()}>
    <h2>"Open the chimes in this link?"</h2>
    <p>"They’ll take the place of the ones that you’ve written."</p>
    <div class="confirm-buttons">
      <button on.click={links.decline_offer()}>"Keep mine"</button>
      <button class="primary" on.click={links.accept_offer()}>"Open them"</button>
    </div>
  </dialog.AlertDialog>
}
