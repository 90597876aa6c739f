// The steps to undo and redo. Every change to the score is made through here, and saved.
import extra/undo { History }
import ../rules/score { Id, Score }
import ./saving
import ./selection
import ./workshop

// The selection is undone with the score, so that the editor shows what came back.
data Snapshot { score: Score, chosen: Id? }

var steps = History<Snapshot>.new(max_steps: 200)

// Whether the last step is typing that's still going on, which further typing will join.
pub var is_typing = false

pub live can_undo = @steps.can_undo()
pub live can_redo = @steps.can_redo()

pub fn change(next: Score) {
  finish_typing()
  if next == workshop.current { return }
  @steps.record(snapshot())
  saving.save(next)
}

// Like `change`, but all that's typed until `finish_typing` is one step.
pub fn change_by_typing(next: Score) {
  if next == workshop.current { return }
  if @is_typing { saving.save(next) } else { change(next) }
  @is_typing = true
}

pub fn finish_typing() { @is_typing = false }

pub fn undo_change() {
  var now = snapshot()
  if @steps.undo(edit now) { restore(now) }
}

pub fn redo_change() {
  var now = snapshot()
  if @steps.redo(edit now) { restore(now) }
}

pub fn forget() {
  finish_typing()
  @steps.clear()
}

fn snapshot() -> Snapshot {
  Snapshot { score: workshop.current, chosen: selection.chosen }
}

fn restore(earlier: Snapshot) {
  finish_typing()
  selection.choose(earlier.chosen)
  saving.save(earlier.score)
}
