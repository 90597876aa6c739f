// The buttons that act on the whole clock.
import icons { Icon }
import widgets/dialog
import widgets/menus
import ../rules/examples { Example }
import ../state/links
import ../state/workshop { Offer }

pub view Toolbar() {
  <div class="row toolbar">
    <button
      class="ghost icon"
      aria-label="Undo"
      data-tip="Undo"
      disabled={not workshop.can_undo}
      on.click={workshop.undo_change()}
    >
      <Icon name={icons.undo_2}/>
    </button>
    <button
      class="ghost icon"
      aria-label="Redo"
      data-tip="Redo"
      disabled={not workshop.can_redo}
      on.click={workshop.redo_change()}
    >
      <Icon name={icons.redo_2}/>
    </button>
    <menus.Menu class="ghost">
      view label() { "Start from" <Icon name={icons.chevron_down}/> }
      for example in Example.all {
        <menus.MenuItem on.click={workshop.offer(:example(example))}>
          {example.title}
        </menus.MenuItem>
      }
    </menus.Menu>
    <button class="ghost" on.click={links.copy_link()}><Icon name={icons.link}/>"Copy link"</button>
  </div>
  if workshop.offered is some(offer) { <Question offer={offer}/> }
}

// This isn't asked by `dialog.confirm`, which takes a link that's pasted into an open tab for Back,
// and declines.
view Question(offer: Offer) {
  question = match offer {
    :example(example) => "Open the chimes of “{example.title}”?"
    :link(_) => "Open the chimes in this link?"
  }

  <dialog.AlertDialog class="confirm" aria-label={question} on.close={workshop.decline_offer()}>
    <h2>{question}</h2>
    <p>"They’ll take the place of the ones that you’ve written, and of any room and locks."</p>
    <div class="confirm-buttons">
      <button on.click={workshop.decline_offer()}>"Keep mine"</button>
      <button class="primary" on.click={workshop.accept_offer()}>"Open them"</button>
    </div>
  </dialog.AlertDialog>
}
