// Single-note edits, and the search for those that save the most room.
import ./barrel { Barrel, Tunes }
import ./notes { Note, Tune, max_notes }

pub type Edit = change(at: Size, note: Note) | remove(at: Size) | insert(at: Size, note: Note)

// `index` says which tune to edit, and `edited` is what it becomes.
pub data Suggestion { index: Size, change: Edit, edited: Tune, saves: Size }

// It's none if the edit falls outside the tune, or would make it too long.
pub fn apply(change: Edit, tune: Tune) -> Tune? {
  var notes: List<Note> = tune
  match change {
    :change(at, note) if at < tune.size => notes[at] = note
    :remove(at) if at < tune.size => _ = notes.remove(at)
    :insert(at, note) if at <= tune.size and tune.size < max_notes => notes.insert(at, note)
    else => return none
  }

  Tune.of(notes)
}

pub fn is_audible(tune: [Note]) -> Bool { tune.any(note => note != :rest) }

// The size of the barrel if one of the tunes were replaced.
pub fn size_with(tunes: Tunes, index: Size, tune: Tune) -> Size {
  require index < tunes.size

  var changed = copy tunes
  changed[index] = tune
  Barrel(changed).size()
}

fn all_edits(size: Size) -> List<Edit> {
  var edits = List<Edit>()
  for at in 0..=size {
    edits.push(:remove(at))
    for note in Note.all { edits.extend([:change(at, note), :insert(at, note)]) }
  }

  edits
}

// Roughly how much a listener would notice. A small move in pitch keeps the rhythm, so it's the
// least, and an added note is the most.
fn disturbance(change: Edit, tune: Tune) -> Int {
  match change {
    :change(at, note) => match (tune.get(at)?.semitones, note.semitones) {
      (some(from), some(to)) => (to - from).abs()
      else => 20
    }
    :remove(_) => 30
    :insert(..) => 40
  }
}

// The edit to one tune that saves the most steps, if any saves some without silencing it. Each
// edit is judged by pinning the whole barrel again, and a tie goes to the one least noticed.
pub fn best_edit(tunes: Tunes, index: Size) -> Suggestion? {
  require index < tunes.size

  tune = tunes[index]
  size = Barrel(tunes).size()
  var best: Suggestion? = none
  for change in all_edits(tune.size).sorted_by(change => disturbance(change, tune)) {
    edited = apply(change, tune) else continue
    if not is_audible(edited) { continue }
    saves = size - size_with(tunes, index, edited)
    if saves > (best?.saves else 0) { best = Suggestion { index, change, edited, saves } }
  }

  best
}

// The best edit for each tune that has one, with the largest saving first.
pub fn suggest(tunes: Tunes) -> List<Suggestion> {
  var suggestions = List<Suggestion>()
  for index in 0..tunes.size {
    if best_edit(tunes, index) is some(best) { suggestions.push(best) }
  }

  suggestions.sorted_by(suggestion => -suggestion.saves)
}
