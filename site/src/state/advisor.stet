// Searches for edits that would save room. That pins the barrel some thousands of times, and can
// take a second for ten long chimes, so it's done in a worker.
import worker
import ../rules/barrel { Tunes }
import ../rules/edits { Suggestion }
import ../rules/locks
import ./workshop

data Findings { tunes: Tunes, suggestions: List<Suggestion> }

var findings: Findings? = none

// A saving is only true of the tunes that it was found for, so this is none from the moment that
// they change until the next search ends.
pub live suggestions: List<Suggestion>? = if @findings is some(found)
    and found.tunes == workshop.tunes {
  found.suggestions
} else {
  none
}

task search {
  restart on workshop.tunes

  tunes = workshop.tunes
  found = await worker.run(() => edits.suggest(tunes)) else edits.suggest(tunes)
  @findings = Findings { tunes, suggestions: found }
}

pub fn accept(suggestion: Suggestion) {
  if @suggestions?.has(suggestion) != true { return }
  chime = workshop.current.chimes[suggestion.index]
  workshop.select(chime.id)
  workshop.update(
    locks.after_edit(chime, suggestion.change) else panic("it was found for this tune")
  )
}
