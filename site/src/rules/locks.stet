// Locking a chime's notes, and what becomes of the locks when its tune changes.
import ./edits { Edit }
import ./notes { Note, Tune, max_notes, toggled }
import ./score { Chime }

// Whether two chimes differ in nothing but their notes and their locks.
spec fn is_same_chime(a: Chime, b: Chime) -> Bool {
  (a.id, a.name, a.repeat, a.time, a.origin) == (b.id, b.name, b.repeat, b.time, b.origin)
}

fn rewritten(chime: Chime, notes: Tune, is_locked: pure fn(Size) -> Bool) -> Chime {
  claim result.notes == notes and is_same_chime(result, chime)
  claim every at in 0..notes.size { result.locks.has(at) == is_locked(at) }

  var locks = List<Size>()
  for at in 0..notes.size {
    if is_locked(at) { locks.push(at) }
  }

  Chime { ..chime, notes, locks }
}

pub fn with_lock_toggled(chime: Chime, at: Size) -> Chime {
  claim result.notes == chime.notes and is_same_chime(result, chime)
  claim every i in 0..chime.notes.size { (result.locks.has(i) != chime.locks.has(i)) == (i == at) }

  rewritten(chime, chime.notes, i => if i == at {
    not chime.locks.has(i)
  } else {
    chime.locks.has(i)
  })
}

pub fn with_all_locks(chime: Chime, is_locked: Bool) -> Chime {
  claim result.notes == chime.notes and is_same_chime(result, chime)
  claim every at in 0..chime.notes.size { result.locks.has(at) == is_locked }

  rewritten(chime, chime.notes, _ => is_locked)
}

// A press on the grid unlocks the note in its column.
pub fn after_press(chime: Chime, at: Size, bell: Note) -> Chime {
  require at < max_notes and bell != :rest
  claim result.notes == toggled(chime.notes, at, bell) and is_same_chime(result, chime)
  claim every i in 0..result.notes.size { result.locks.has(i) == (chime.locks.has(i) and i != at) }

  rewritten(chime, toggled(chime.notes, at, bell), i => i != at and chime.locks.has(i))
}

// Each lock follows its note, and a note that's changed or added has none. It's none if the edit
// can't be made.
pub fn after_edit(chime: Chime, change: Edit) -> Chime? {
  claim result?.notes == edits.apply(change, chime.notes)
  claim if result is some(edited) {
    is_same_chime(edited, chime) and every at in 0..edited.notes.size {
      edited.locks.has(at) == any was in chime.locks { change.new_place(was) == at }
    }
  }

  notes = try edits.apply(change, chime.notes)
  rewritten(chime, notes, at => chime.locks.any(was => change.new_place(was) == at))
}

// How many notes two tunes share at their beginning, and then, of what's left, at their end.
fn shared_ends(before: Tune, after: Tune) -> (Size, Size) {
  spec shorter = min(before.size, after.size)
  claim result.0 + result.1 <= shorter
  claim every i in 0..result.0 { before[i] == after[i] }
  claim result.0 == shorter or before[result.0] != after[result.0]
  claim every i in 1..=result.1 { before[before.size - i] == after[after.size - i] }
  claim result.0 + result.1 == shorter
    or before[before.size - 1 - result.1] != after[after.size - 1 - result.1]

  most = min(before.size, after.size)
  var head: Size = 0, tail: Size = 0
  while head < most and before[head] == after[head] { head += 1 }
  while head + tail < most and before[before.size - 1 - tail] == after[after.size - 1 - tail] {
    tail += 1
  }

  (head, tail)
}

// Typing keeps the locks on the notes at the ends that the old and new tunes share, and no others.
pub fn after_typing(chime: Chime, typed: Tune) -> Chime {
  spec ends = shared_ends(chime.notes, typed)
  claim result.notes == typed and is_same_chime(result, chime)
  claim every at in 0..ends.0 { result.locks.has(at) == chime.locks.has(at) }
  claim every at in ends.0..typed.size - ends.1 { not result.locks.has(at) }
  claim every i in 1..=ends.1 {
    result.locks.has(typed.size - i) == chime.locks.has(chime.notes.size - i)
  }

  (head, tail) = shared_ends(chime.notes, typed)
  rewritten(chime, typed, at => if at < head {
    chime.locks.has(at)
  } else {
    at >= typed.size - tail and chime.locks.has(Size(at + chime.notes.size - typed.size))
  })
}
