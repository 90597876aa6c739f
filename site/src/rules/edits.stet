// Single-note edits, and the search for those that save the most room.
import ./barrel { Tunes, steps_needed }
import ./notes { Locks, Note, Tune, max_notes, without_end_rests }

pub type Edit = change(at: Size, note: Note) | remove(at: Size) | insert(at: Size, note: Note)

pub fn Edit.position(self) -> Size {
  match self {
    :change(at, _) | :remove(at) | :insert(at, _) => at
  }
}

// Where the edit leaves the note that was at this place. It's none if that note is changed or
// dropped.
pub fn Edit.new_place(self, was: Size) -> Int? {
  match self {
    :change(at, _) => if was == at { none } else { was }
    :remove(at) => if was == at { none } else if was < at { was } else { was - 1 }
    :insert(at, _) => if was < at { was } else { Int(was) + 1 }
  }
}

// `index` says which tune to edit, and `edited` is what it becomes.
pub data Suggestion { index: Size, change: Edit, edited: Tune, saves: Size }

// It's none if the edit falls outside the tune, or would make it too long.
pub fn apply(change: Edit, tune: Tune) -> Tune? {
  claim match change {
    :change(at, note) => if at >= tune.size {
      result is none
    } else {
      result is some(edited) and edited == tune[..at] + [note] + tune[at + 1..]
    }
    :remove(at) => if at >= tune.size {
      result is none
    } else {
      result is some(edited) and edited == tune[..at] + tune[at + 1..]
    }
    :insert(at, note) => if at > tune.size or tune.size == max_notes {
      result is none
    } else {
      result is some(edited) and edited == tune[..at] + [note] + tune[at..]
    }
  }

  // Each note that the edit leaves is found at its new place.
  claim if result is some(edited) {
    every was, note in tune {
      if change.new_place(was) is some(at) { edited.get(at) == note }
    }
  }

  var notes: List<Note> = tune
  match change {
    :change(at, note) if at < tune.size => notes[at] = note
    :remove(at) if at < tune.size => _ = notes.remove(at)
    :insert(at, note) if at <= tune.size and tune.size < max_notes => notes.insert(at, note)
    else => return none
  }

  Tune.of(notes)
}

pub spec fn has_a_bell(tune: [Note]) -> Bool {
  any note in tune { note.semitones is not none }
}

// Whether a tune may be edited into this. It has to ring, and to sound unlike all the others.
pub spec fn is_allowed(tunes: Tunes, index: Size, edited: Tune) -> Bool {
  has_a_bell(edited) and every i, other in tunes {
    i == index or without_end_rests(other) != without_end_rests(edited)
  }
}

// Whether the locks let this edit be offered, by the rule in README.md.
pub spec fn is_unlocked(change: Edit, tune: Tune, locks: [Size]) -> Bool {
  is_wholly_locked = tune.size > 0 and every at in 0..tune.size { locks.has(at) }
  not is_wholly_locked and match change {
    :change(at, _) | :remove(at) => not locks.has(at)
    :insert(at, _) => not any before in locks { before + 1 == at and locks.has(at) }
  }
}

// Whether every locked note outlasts the edit, and every two locked neighbors are still neighbors.
pub spec fn spares(change: Edit, locks: [Size]) -> Bool {
  every first in locks {
    change.new_place(first) is some(place) and every second in locks {
      if second == first + 1 { change.new_place(second) is some(next) and next == place + 1 }
    }
  }
}

fn is_barred(change: Edit, tune: Tune, locks: [Size]) -> Bool {
  claim result == not is_unlocked(change, tune, locks)

  at = change.position()
  if locks.has(at) and (change is not :insert(..) or (at > 0 and locks.has(at - 1))) { return true }
  for place in 0..tune.size {
    if not locks.has(place) { return false }
  }

  not tune.is_empty()
}

pub fn replaced(tunes: Tunes, index: Size, tune: Tune) -> Tunes {
  require index < tunes.size
  claim result == tunes[..index] + [tune] + tunes[index + 1..]

  var changed = copy tunes
  changed[index] = tune
  changed
}

pub spec fn steps_saved(tunes: Tunes, index: Size, edited: Tune) -> Int {
  require index < tunes.size

  steps_needed(tunes) - steps_needed(replaced(tunes, index, edited))
}

// Whether the suggestion is one edit away from its tune, is allowed, and saves just what it says.
pub spec fn is_honest(suggestion: Suggestion, tunes: Tunes, locks: [Locks]) -> Bool {
  suggestion.index < tunes.size
    and suggestion.index < locks.size
    and is_unlocked(suggestion.change, tunes[suggestion.index], locks[suggestion.index])
    and apply(suggestion.change, tunes[suggestion.index]) == suggestion.edited
    and is_allowed(tunes, suggestion.index, suggestion.edited)
    and suggestion.saves > 0
    and suggestion.saves == steps_saved(tunes, suggestion.index, suggestion.edited)
}

// Whether this edit saves no more than `limit`, or isn't allowed.
pub spec fn saves_at_most(
  tunes: Tunes,
  locks: [Locks],
  index: Size,
  change: Edit,
  limit: Int,
) -> Bool {
  require index < tunes.size and index < locks.size

  if apply(change, tunes[index]) is some(edited)
      and is_allowed(tunes, index, edited)
      and is_unlocked(change, tunes[index], locks[index]) {
    steps_saved(tunes, index, edited) <= limit
  }
}

// From least to most noticeable, the kinds of edit are a move in pitch, a change to or from a rest,
// a dropped note and an added one. Among moves in pitch, the smaller is less noticeable.
pub spec fn noticeability(change: Edit, tune: Tune) -> (Int, Int) {
  match change {
    :change(at, note) => if tune.get(at)?.semitones is some(from) and note.semitones is some(to) {
      (1, max(to - from, from - to))
    } else {
      (2, 0)
    }
    :remove(_) => (3, 0)
    :insert(..) => (4, 0)
  }
}

fn all_edits(size: Size) -> List<Edit> {
  require size <= max_notes
  claim every change: Edit {
    if change.position() <= size { result.has(change) }
  }

  var edits = List<Edit>()
  for at in 0..=size {
    edits.push(:remove(at))
    for note in Note.all { edits.extend([:change(at, note), :insert(at, note)]) }
  }

  edits
}

// Roughly how much a listener would notice. A small move in pitch keeps the rhythm, so it's the
// least, and an added note is the most.
fn disturbance(change: Edit, tune: Tune) -> Int {
  match change {
    :change(at, note) => match (tune.get(at)?.semitones, note.semitones) {
      (some(from), some(to)) => (to - from).abs()
      else => 20
    }
    :remove(_) => 30
    :insert(..) => 40
  }
}

// The allowed edit to one tune that saves the most steps, if any saves some. Each edit is judged by
// pinning the whole barrel again, and a tie goes to the one least noticed.
pub fn best_edit(tunes: Tunes, locks: [Locks], index: Size) -> Suggestion? {
  require index < tunes.size and locks.size == tunes.size
  claim if result is some(best) { best.index == index and is_honest(best, tunes, locks) }
  claim every change: Edit {
    saves_at_most(tunes, locks, index, change, result?.saves else 0)
  }

  // Every edit that would be less noticeable saves less.
  claim if result is some(best) {
    every change: Edit {
      if noticeability(change, tunes[index]) < noticeability(best.change, tunes[index]) {
        saves_at_most(tunes, locks, index, change, best.saves - 1)
      }
    }
  }

  tune = tunes[index]
  size = steps_needed(tunes)
  others = tunes[..index] + tunes[index + 1..]
  var best: Suggestion? = none
  for change in all_edits(tune.size).sorted_by(change => disturbance(change, tune)) {
    if is_barred(change, tune, locks[index]) { continue }
    edited = apply(change, tune) else continue
    if edited.all(note => note == :rest) { continue }
    if others.any(other => without_end_rests(other) == without_end_rests(edited)) { continue }
    saves = size - steps_needed(replaced(tunes, index, edited))
    if saves > (best?.saves else 0) { best = Suggestion { index, change, edited, saves } }
  }

  best
}

// The best edit for each tune that has one, with the largest saving first.
pub fn suggest(tunes: Tunes, locks: [Locks]) -> List<Suggestion> {
  require locks.size == tunes.size

  // Every suggested edit saves the number of steps it claims.
  claim every suggestion in result { is_honest(suggestion, tunes, locks) }
  claim every suggestion in result { best_edit(tunes, locks, suggestion.index) == suggestion }
  claim every i in 1..result.size { result[i - 1].saves >= result[i].saves }

  // No suggestion leaves its chime sounding the same as another.
  claim every suggestion in result {
    every i, other in tunes {
      if without_end_rests(other) == without_end_rests(suggestion.edited) { i == suggestion.index }
    }
  }

  // No suggestion changes or drops a locked note, or parts two locked neighbors.
  claim every suggestion in result { spares(suggestion.change, locks[suggestion.index]) }

  // Equal savings go by the list, so no tune comes twice.
  claim every i in 1..result.size {
    if result[i - 1].saves == result[i].saves { result[i - 1].index < result[i].index }
  }

  claim every index in 0..tunes.size {
    if best_edit(tunes, locks, index) is some(best) { result.has(best) }
  }

  var suggestions = List<Suggestion>()
  for index in 0..tunes.size {
    invariant every later, suggestion in suggestions {
      suggestion.index < index
        and every earlier in 0..later { suggestions[earlier].index < suggestion.index }
    }

    if best_edit(tunes, locks, index) is some(best) { suggestions.push(best) }
  }

  suggestions.sorted_by(suggestion => -suggestion.saves)
}
