import ./notes { spell, tune }
import ./samples { RestOrC, chime_of, starred }

expect with_lock_toggled(starred("C D E*"), 0) == starred("C* D E*")
expect with_lock_toggled(starred("C* -* E*"), 1) == starred("C* - E*")
expect with_all_locks(starred("C -* E"), true) == starred("C* -* E*")
expect with_all_locks(starred("C -* E"), false) == starred("C - E")

expect after_press(starred("G* A*"), 0, :e) == starred("E A*")
expect after_press(starred("G* A*"), 0, :g) == starred("- A*")
expect after_press(starred("G* A*"), 3, :c) == starred("G* A* - C")
expect after_press(starred("G* -* A*"), 2, :a) == starred("G*")

expect after_edit(starred("G G* A"), :remove(0)) == starred("G* A")
expect after_edit(starred("G G* A"), :remove(1)) == starred("G A")
expect after_edit(starred("C* D E G*"), :insert(3, :a)) == starred("C* D E A G*")
expect after_edit(starred("C* D* E*"), :change(1, :a)) == starred("C* A E*")
expect after_edit(starred("C*"), :remove(1)) is none

expect after_typing(starred("C* D* E G*"), tune("C F F E G")) == starred("C* F F E G*")
expect after_typing(starred("C* D* E*"), tune("G D A")) == starred("G D A")
expect after_typing(starred("C* D*"), tune("")) == starred("")

test "where the beginning and the end could both claim a note, the beginning has it" {
  expect after_typing(starred("G G* A*"), tune("G A")) == starred("G A*")
  expect after_typing(starred("G* A*"), tune("G G A")) == starred("G* G A*")
  expect after_typing(starred("G* G*"), tune("G G G")) == starred("G* G* G")
}

type Marked = List<(RestOrC, Bool)> where it.size <= 6
type Typed = List<RestOrC> where it.size <= 6

test "typing agrees with moving the shared notes across one by one" (marked: Marked, typed: Typed) {
  var was: List<(Note, Bool)> = marked.map(((note, is_locked)) => (note, is_locked))
  var left: List<Note> = typed.map(note => note)
  (before, notes) = (chime_of(was), tune(spell(left)))
  var front = List<(Note, Bool)>(), back = List<(Note, Bool)>()
  while not left.is_empty() and was.first()?.0 == left.first() {
    _ = left.remove(0)
    front.push(was.remove(0))
  }

  while not left.is_empty() and was.last()?.0 == left.last() {
    _ = left.pop()
    back.insert(0, was.remove(was.size - 1))
  }

  expect after_typing(before, notes) == chime_of(front + left.map(note => (note, false)) + back)
}
