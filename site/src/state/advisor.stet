// Searches for edits that would save room. That pins the barrel some thousands of times, and can
// take a second for ten long chimes, so it's done in a worker.
import worker
import ../rules/barrel { Tunes }
import ../rules/edits { Suggestion }
import ../rules/locks { after_edit }
import ../rules/notes { Locks }
import ./workshop

data Findings { tunes: Tunes, locks: List<Locks>, suggestions: List<Suggestion> }

var findings: Findings? = none

// A suggestion is only true of the tunes and locks that it was found for, so this is none from the
// moment that they change until the next search ends.
pub live suggestions: List<Suggestion>? = if @findings is some(found)
    and found.tunes == workshop.tunes
    and found.locks == workshop.locks {
  found.suggestions
} else {
  none
}

task search {
  restart on workshop.tunes, workshop.locks

  (tunes, locks) = (workshop.tunes, workshop.locks)
  found = await worker.run(() => edits.suggest(tunes, locks)) else edits.suggest(tunes, locks)
  @findings = Findings { tunes, locks, suggestions: found }
}

pub fn accept(suggestion: Suggestion) {
  if @suggestions?.has(suggestion) != true { return }
  chime = workshop.current.chimes[suggestion.index]
  workshop.select(chime.id)
  workshop.update(after_edit(chime, suggestion.change) else panic("it was found for this tune"))
}
