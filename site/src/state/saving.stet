// Keeps the score in the browser, through a reload or a crash.
import storage
import ../rules/examples { Example }
import ../rules/score { Score }
import ./history

// Earlier builds saved the chimes here. They stand until the first change.
live inherited = storage.slot("chimes", Example.castle.score())

// Only this area outlasts a crash of the browser. The history is forgotten because Undo would
// otherwise erase what another tab has done.
live slot =
  storage.slot("chimes", @inherited.value, area: :unsent, on.outside_change: history.forget())

pub live saved = @slot.value
pub live is_unreadable = @slot.is_unreadable or (@slot.found is none and @inherited.is_unreadable)

// Only history.stet calls this, so that every change can be undone.
pub fn save(next: Score) { @slot.set(next) }

// After a crash, the page opens on an older save, and the latest comes back a moment later. Nothing
// says when there's none to come, but storage does that job before it answers for any file.
pub fn wait_for_latest() { _ = await Storage.get_file("chimes") }
