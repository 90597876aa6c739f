// Ctrl+Z and Ctrl+Shift+Z. They're never left to the browser, whose one history for all the fields
// knows nothing of the changes that came after the typing.
import widgets/shortcuts
import ./history
import ./offers
import ./workshop

const undo_keys = "mod+z"
const redo_keys = "mod+shift+z"

// For the whole page. A field's `draft` hears the key first.
pub fn press(key: KeyEvent) {
  keys = shortcuts.keys_of(key)
  if keys != undo_keys and keys != redo_keys { return }
  key.prevent_default()
  if keys == undo_keys { history.undo_change() } else { history.redo_change() }
}

// The browser's own Undo can still be asked for, from its menus or in a dialog. The event comes
// from the field that was last typed in, whose `draft` hears it first.
pub fn divert(input: TextEvent) {
  if input.input_type != "historyUndo" { return }
  input.prevent_default()
  if may_undo(input) { history.undo_change() }
}

// Like the Undo button, it's out of reach while the page is asking a question.
fn may_undo(input: TextEvent) -> Bool {
  input.input_type == "historyUndo" and offers.waiting is none
}

// Typing that a field shows in place of what's `written`. It may have changed nothing that Undo
// knows of, as with a room that isn't entered yet, and then Ctrl+Z in the field takes it back.
pub helper draft(written: Text) {
  var typed: Text? = none
  var taken_back: Text? = none
  var is_latest = false

  pub live text = @typed else written
  live is_pending = @is_latest and @text != written

  task follow_changes {
    restart on workshop.current

    @is_latest = false
    @taken_back = none
  }

  pub fn type(new_text: Str) {
    @typed = new_text
    @taken_back = none
    @is_latest = true
  }

  // Puts back what's written, and gives what had been typed.
  pub fn finish() -> ignorable Text? {
    @taken_back = none
    @typed.take()
  }

  pub fn press(key: KeyEvent) {
    keys = shortcuts.keys_of(key)
    is_used = if keys == undo_keys { take_back() } else { keys == redo_keys and bring_back() }
    if not is_used { return }
    key.prevent_default()
    key.stop_propagation()
  }

  pub fn divert(input: TextEvent) {
    if not may_undo(input) or not take_back() { return }
    input.prevent_default()
    input.stop_propagation()
  }

  // These two give false if they leave the job to the page.
  fn take_back() -> Bool {
    // Typing that has changed the chime is a step to undo, like any other.
    if history.is_typing { finish() }
    if not @is_pending { return false }
    @taken_back = @typed.take()
    true
  }

  // New typing leaves nothing else to redo.
  fn bring_back() -> Bool {
    if @taken_back.take() is some(again) { type(again) }
    @is_pending
  }
}
