// The buttons that act on the whole clock.
import icons { Icon }
import widgets/menus
import widgets/toasts
import ../rules/examples { Example }
import ../state/workshop

fn open_example(example: Example) {
  if example.score() == workshop.current { return }
  workshop.replace_all(example.score())
  toasts.show("Opened “{example.title}”. Undo brings back the chimes that you had.")
}

pub view Toolbar() {
  <div class="row toolbar">
    <button
      class="ghost icon"
      aria-label="Undo"
      data-tip="Undo"
      disabled={not workshop.can_undo}
      on.click={workshop.undo_change()}
    >
      <Icon name={icons.undo_2}/>
    </button>
    <button
      class="ghost icon"
      aria-label="Redo"
      data-tip="Redo"
      disabled={not workshop.can_redo}
      on.click={workshop.redo_change()}
    >
      <Icon name={icons.redo_2}/>
    </button>
    <menus.Menu class="ghost">
      view label() { "Start from" <Icon name={icons.chevron_down}/> }
      for example in Example.all {
        <menus.MenuItem on.click={open_example(example)}>{example.title}</menus.MenuItem>
      }
    </menus.Menu>
  </div>
}
