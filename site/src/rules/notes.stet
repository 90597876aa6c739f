// The clock's eight bells, and tunes for them.

pub const max_notes = 16

// What one step of a tune or of the barrel holds. A rest is a step with no pin. `semitones` counts
// up from the lowest bell.
pub table Note | letter: Str | semitones: Int? {
  rest         | "-"         | none
  c            | "C"         | 0
  d            | "D"         | 2
  e            | "E"         | 4
  f            | "F"         | 5
  g            | "G"         | 7
  a            | "A"         | 9
  b            | "B"         | 11
  high_c       | "C'"        | 12
}

// The notes that ring, from the lowest to the highest.
pub const bells: List<Note> = Note.all.filter(note => note != :rest)

pub type Tune = List<Note> where it.size <= max_notes

// The places in a tune of the notes that are locked.
pub type Locks = List<Size>

// Whether each lock is on a note. They go in order, so that the same locks are always equal.
pub fn are_locks_on(locks: [Size], notes: [Note]) -> Bool {
  claim result == every i, at in locks { at < notes.size and (i == 0 or locks[i - 1] < at) }

  for i, at in locks {
    if at >= notes.size or (i > 0 and locks[i - 1] >= at) { return false }
  }

  true
}

// The tune without the rests at its beginning and its end. Two tunes sound the same if these are
// equal.
pub fn without_end_rests(notes: [Note]) -> [Note] {
  claim result.first() != :rest and result.last() != :rest
  claim any from in 0..=notes.size - result.size {
    result == notes[from..from + result.size]
      and every i, note in notes { note == :rest or from <= i < from + result.size }
  }

  first = notes.find_where(note => note != :rest) else return []
  last = notes.find_last_where(note => note != :rest) else panic("it has a bell")
  notes[first..last + 1]
}

pub type Misspelling = not_a_bell(Char) | flat(letter: Char) | too_long(Int)

pub fn Misspelling.message(self) -> Text {
  advice = "Use C D E F G A B C', and - for a rest."
  match self {
    :not_a_bell(char) => "There’s no “{char}” bell. {advice}"
    :flat(letter) => "There are no flats, so there’s no “{letter}b” bell. {advice}"
    :too_long(count) => "That’s {count} notes, and a chime can have {max_notes}."
  }
}

pub fn spell(notes: [Note]) -> Text { notes.map(note => note.letter).join(" ") }

// Reads what `spell` writes. Letters can be in either case, and spaces and commas are optional.
// But a small b straight after a capital is a flat, which no bell is.
pub fn read_tune(text: Str) -> Tune fails Misspelling {
  var notes = List<Note>(), previous: Char = ' '
  for written in text.chars {
    if written == 'b' and previous is 'A'..='G' { fail Misspelling.flat(previous) }
    previous = written
    char = written.upper_ascii()
    if char.is_space() or char == ',' { continue }

    // A phone's keyboard types a curly apostrophe.
    if char is '\'' | '’' | '′' and notes.last() == :c {
      notes[notes.size - 1] = :high_c
    } else {
      note = Note.all.first_where(note => note.letter == "{char}")
      notes.push(note else fail Misspelling.not_a_bell(char))
    }
  }

  Tune.of(notes) else fail Misspelling.too_long(notes.size)
}

// For tunes that are written in the source, where a misspelling is a bug.
pub fn tune(text: Str) -> Tune {
  read_tune(text) catch _ { panic("the tune is misspelled") }
}

// What a press on the grid does. It sets the note, with rests to reach it if it's past the end, or
// clears it if it was set. Clearing the last note also drops the rests that led up to it.
pub fn toggled(notes: Tune, at: Size, bell: Note) -> Tune {
  require at < max_notes and bell != :rest
  claim every i in 0..max_notes {
    was = notes.get(i) else :rest
    (result.get(i) else :rest) == if i != at { was } else if was == bell { :rest } else { bell }
  }

  // A tune keeps all its steps, unless its very last one is cleared.
  claim if at == notes.size - 1 and notes[at] == bell {
    result.last() != :rest
  } else {
    result.size == max(notes.size, at + 1)
  }

  var changed: List<Note> = notes
  while changed.size <= at { changed.push(:rest) }
  changed[at] = if changed[at] == bell { :rest } else { bell }
  if at == changed.size - 1 {
    while changed.last() == :rest { _ = changed.pop() }
  }

  changed
}
