// Notes, chimes and scores for the tests, both of the rules and of the page.
import ./notes { Note, spell, tune }
import ./room { Room }
import ./score { Chime, Score }

// Tunes that are drawn from so few kinds of note often overlap, cross the seam, share their ends,
// or are one edit from sounding the same.
pub type RestOrC = Note where it is :rest | :c
pub type RestOrCD = Note where it is :rest | :c | :d
pub type RestOrCDE = Note where it is :rest | :c | :d | :e
pub type RestOrCG = Note where it is :rest | :c | :g
pub type RestOrEitherC = Note where it is :rest | :c | :high_c

// A locked note has a star after it, as in "C* D E*".
pub fn starred(text: Str) -> Chime {
  words = text.words().list()
  locks = List.filled_by(words.size, at => Size(at)).filter(at => words[at].ends_with("*"))
  Chime { id: 0, name: "", notes: tune(text.replace("*", "")), locks }
}

// Each note comes with whether it's locked.
pub fn chime_of(marked: [(Note, Bool)]) -> Chime {
  starred(
    marked.map(((note, is_locked)) => note.letter + if is_locked { "*" } else { "" }).join(" ")
  )
}

// The chimes are as they're given, but for their ids.
pub fn score_of(chimes: [Chime], room: Room? = none) -> Score {
  var written = Score()
  written.room = room
  for chime in chimes {
    id = written.add(chime.name, chime.origin) else panic("there are at most ten chimes")
    written.update(Chime { ..chime, id })
  }

  written
}

// Two tunes sound the same if these are equal. It goes by their text, so that it shares nothing
// with the rule that it checks.
pub fn as_heard(notes: [Note]) -> Text { spell(notes).replace("-", " ").trim() }
