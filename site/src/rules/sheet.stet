// The pinning sheet, which is plain text to take to the bench.
import ./barrel { Barrel, steps_needed }
import ./notes { Note, bells }
import ./room { fit }
import ./score { Chime, Score }

// The chimes can fit in their room, and yet have no pinning of exactly that many steps.
pub type NoSheet = over(steps: Size) | no_pinning(room: Size)

// The barrel that the sheet is for.
pub fn barrel_for(score: Score) -> Barrel fails NoSheet {
  tunes = score.tunes()
  room = score.room else return Barrel(tunes)
  if fit(steps_needed(tunes), room) is :over(steps) { fail NoSheet.over(steps) }
  Barrel.with_size(tunes, room) else fail NoSheet.no_pinning(room)
}

pub fn write(chimes: [Chime], barrel: Barrel) -> Text {
  var lines: List<Text> = ["Barrel: {barrel.size().with_noun("step", "steps")}"]
  for bell in bells {
    steps = steps_pinned(barrel.pins, bell).map(step => "{step}")
    lines.push("Bell {bell.letter}: {if steps.is_empty() { "none" } else { steps.join(", ") }}")
  }

  for index, chime in chimes {
    if chime.notes.is_empty() { continue }

    // A link can put a line break in a name, which the page shows as a space.
    name = chime.title().words().list().join(" ")
    lines.push("{index + 1}. {name}: start {barrel.starts[index] + 1}, length {chime.notes.size}")
  }

  lines.join("\n")
}

// The steps, counted from 1, that have a pin for this bell.
fn steps_pinned(pins: [Note], bell: Note) -> List<Int> {
  var steps = List<Int>()
  for at, note in pins {
    if note == bell { steps.push(at + 1) }
  }

  steps
}
