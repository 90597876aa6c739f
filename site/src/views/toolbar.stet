// The buttons that act on the whole clock.
import icons { Icon }
import widgets/dialog
import widgets/menus
import ../rules/examples { Example }
import ../state/history
import ../state/links
import ../state/offers { Offer }

pub view Toolbar() {
  <div class="row toolbar">
    <button
      class="ghost icon"
      aria-label="Undo"
      data-tip="Undo"
      disabled={not history.can_undo}
      on.click={history.undo_change()}
    >
      <Icon name={icons.undo_2}/>
    </button>
    <button
      class="ghost icon"
      aria-label="Redo"
      data-tip="Redo"
      disabled={not history.can_redo}
      on.click={history.redo_change()}
    >
      <Icon name={icons.redo_2}/>
    </button>
    <menus.Menu class="ghost">
      view label() { "Start from" <Icon name={icons.chevron_down}/> }
      for example in Example.all {
        <menus.MenuItem on.click={offers.make(:example(example))}>{example.title}</menus.MenuItem>
      }
    </menus.Menu>
    <button class="ghost" on.click={links.copy_link()}><Icon name={icons.link}/>"Copy link"</button>
  </div>
  if offers.waiting is some(offer) { <Question offer={offer}/> }
}

// This isn't asked by `dialog.confirm`, which takes a link that's pasted into an open tab for Back,
// and declines.
view Question(offer: Offer) {
  question = match offer {
    :example(example) => "Open the chimes of “{example.title}”?"
    :link(_) => "Open the chimes in this link?"
  }

  <dialog.AlertDialog class="confirm" aria-label={question} on.close={offers.decline()}>
    <h2>{question}</h2>
    <p>"They’ll take the place of the ones that you’ve written, and of any room and locks."</p>
    <div class="confirm-buttons">
      <button on.click={offers.decline()}>"Keep mine"</button>
      <button class="primary" on.click={offers.accept()}>"Open them"</button>
    </div>
  </dialog.AlertDialog>
}
