// Searches for edits that would save room. That pins the barrel some thousands of times, and can
// take a second for ten long chimes, or several for a plan, so it's done in workers.
import worker
import ../rules/barrel { Tunes }
import ../rules/edits { Suggestion }
import ../rules/notes { Locks }
import ../rules/plans { Line }
import ../rules/room { Room }
import ./editing
import ./pressing
import ./selection
import ./workshop

data Findings { tunes: Tunes, locks: List<Locks>, suggestions: List<Suggestion> }

// All that a plan depends on.
data Problem { tunes: Tunes, locks: List<Locks>, room: Room }
data Planned { problem: Problem, lines: List<Line> }

var findings: Findings? = none
var planned: Planned? = none

// A suggestion is only true of the tunes and locks that it was found for, so this is none from the
// moment that they change until the next search ends.
pub live suggestions: List<Suggestion>? = if @findings is some(found)
    and found.tunes == workshop.tunes
    and found.locks == workshop.locks {
  found.suggestions
} else {
  none
}

// Whether the last search to end found nothing, even if another has begun.
pub live found_nothing = @findings?.suggestions.is_empty() else false

// There's only something to plan for while the chimes are over.
live problem: Problem? = if workshop.room is some(room) and workshop.fit is some(:over(_)) {
  Problem { tunes: workshop.tunes, locks: workshop.locks, room }
} else {
  none
}

// Like the suggestions, this is none from the moment that it's out of date.
pub live plan: List<Line>? = if @planned is some(made) and made.problem == @problem {
  made.lines
} else {
  none
}

task search {
  restart on workshop.tunes, workshop.locks

  (tunes, locks) = (workshop.tunes, workshop.locks)
  found = await worker.run(() => edits.suggest(tunes, locks)) else edits.suggest(tunes, locks)
  await pressing.wait_for_end()
  @findings = Findings { tunes, locks, suggestions: found }
}

task make_plan {
  restart on @problem

  asked = @problem else return
  lines = await worker.run(() => solve(asked)) else solve(asked)
  await pressing.wait_for_end()
  @planned = Planned { problem: asked, lines }
}

fn solve(asked: Problem) -> List<Line> { plans.make(asked.tunes, asked.locks, asked.room) }

pub fn accept(suggestion: Suggestion) {
  if @suggestions?.has(suggestion) != true { return }
  selection.choose(workshop.current.chimes[suggestion.index].id)
  editing.apply([suggestion])
}

pub fn accept_plan() {
  lines = @plan else return
  editing.apply(lines.map(line => line.card))
}
