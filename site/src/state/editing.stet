// The changes that can be made to the chimes and their room. Each is one step to undo.
import ../rules/edits { Suggestion }
import ../rules/plans
import ../rules/room { Room }
import ../rules/score { Chime, Id, Score }
import ./history
import ./selection
import ./workshop

pub fn add_chime() {
  var next = copy workshop.current
  var number = next.chimes.size + 1
  while next.chimes.any(chime => chime.name == "Chime {number}") { number += 1 }
  id = next.add("Chime {number}", Random.below(1_000_000_000)) else return
  history.change(next)
  selection.choose(id)
}

pub fn update(chime: Chime) { history.change(with_chime(chime)) }

pub fn update_by_typing(chime: Chime) { history.change_by_typing(with_chime(chime)) }

pub fn remove(id: Id) {
  var next = copy workshop.current
  next.remove(id)
  history.change(next)
}

pub fn apply(cards: [Suggestion]) { history.change(plans.applied(workshop.current, cards)) }

pub fn set_room(room: Room?) {
  var next = copy workshop.current
  next.room = room
  history.change(next)
}

fn with_chime(chime: Chime) -> Score {
  var next = copy workshop.current
  next.update(chime)
  next
}
