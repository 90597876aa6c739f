// Typing that a field shows in place of what's written in the score. It may have changed nothing
// that the history knows of, as with a room that isn't entered yet, a misspelled tune or half a
// time, so a draft has an Undo of its own.
import ./history
import ./workshop

// Typing is `latest` until the score next changes, by that typing or by anything else. From then on
// it's `overtaken`: it still shows, but Ctrl+Z is for that change.
type Typing = nothing | latest(Text) | overtaken(Text) | taken_back(Text)

pub helper draft(written: Text) {
  var typing = Typing.nothing

  pub live text: Text = match @typing {
    :latest(typed) | :overtaken(typed) => typed
    :nothing | :taken_back(_) => written
  }

  task follow_changes {
    restart on workshop.current

    @typing = match @typing {
      :latest(typed) | :overtaken(typed) => :overtaken(typed)
      :nothing | :taken_back(_) => :nothing
    }
  }

  pub fn type(typed: Str) { @typing = :latest(typed) }

  // Puts back what's written, and gives the typing that was showing.
  pub fn finish() -> ignorable Text? {
    match replace(edit @typing, :nothing) {
      :latest(typed) | :overtaken(typed) => typed
      :nothing | :taken_back(_) => none
    }
  }

  // Ctrl+Z. It gives false if it leaves the job to the history.
  pub fn take_back() -> Bool {
    if history.is_typing {
      // Some of this typing changed the chime, so all of it goes as that step is undone.
      @typing = :nothing
    } else if @typing is :latest(typed) and typed != written {
      @typing = :taken_back(typed)
      return true
    }

    false
  }

  // Ctrl+Shift+Z, likewise. New typing leaves the history nothing to redo.
  pub fn bring_back() -> Bool {
    if @typing is :taken_back(typed) { @typing = :latest(typed) }
    @typing is :latest(typed) and typed != written
  }
}
