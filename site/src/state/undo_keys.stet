// Ctrl+Z, Ctrl+Shift+Z and the browser's own Undo. They're never left to the browser, whose one
// history for all the fields knows nothing of the changes that came after the typing.
//
// Each goes first to its field's draft, which takes back or redoes typing that has changed nothing.
// If there's no such typing, it goes on to the page, and does what the Undo or Redo button does.
import widgets/shortcuts
import ./drafts { draft }
import ./history
import ./offers

const undo_keys = "mod+z"
const redo_keys = "mod+shift+z"

pub fn key_in_field(key: KeyEvent, field: draft) {
  keys = shortcuts.keys_of(key)
  if (keys == undo_keys and field.take_back()) or (keys == redo_keys and field.bring_back()) {
    key.prevent_default()
    key.stop_propagation()
  }
}

pub fn key_in_page(key: KeyEvent) {
  keys = shortcuts.keys_of(key)
  if keys != undo_keys and keys != redo_keys { return }
  key.prevent_default()
  if keys == undo_keys { history.undo_change() } else { history.redo_change() }
}

// The browser's own Undo can be asked for from its menus, or by the keys in a dialog. It comes as
// an input to the text field that was last typed in, wherever the cursor is.
pub fn input_in_field(input: TextEvent, field: draft) {
  if may_undo(input) and field.take_back() {
    input.prevent_default()
    input.stop_propagation()
  }
}

pub fn input_in_page(input: TextEvent) {
  if input.input_type != "historyUndo" { return }
  input.prevent_default()
  if may_undo(input) { history.undo_change() }
}

// Like the Undo button, it's out of reach while the page is asking a question.
fn may_undo(input: TextEvent) -> Bool {
  input.input_type == "historyUndo" and offers.waiting is none
}
