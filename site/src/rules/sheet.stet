// The pinning sheet, which is plain text to take to the bench.
import ./barrel { Barrel, Tunes, carries, plays, plays_all, steps_needed }
import ./notes { Note, bells }
import ./room { Room, fit }
import ./score { Chime, Score }
import ./wording

// The chimes can fit in their room, and yet have no pinning of exactly that many steps.
pub type NoSheet = over(steps: Size) | no_pinning(room: Size)

// The barrel that the sheet is for.
pub fn barrel_for(score: Score) -> Barrel fails NoSheet {
  claim if succeeds { plays_all(result, score.tunes()) }
  claim if succeeds and score.room is some(room) {
    result.pins.size == room and Barrel.with_size(score.tunes(), room) == result
  }

  claim if score.room is none { succeeds and result == Barrel(score.tunes()) }
  claim if fails and score.room is some(room) {
    every pins: List<Note> { pins.size != room or not carries(pins, score.tunes()) }
  }

  tunes = score.tunes()
  room = score.room else return Barrel(tunes)
  if Barrel.with_size(tunes, room) is some(pinned) { return pinned }
  if fit(steps_needed(tunes), room) is :over(steps) { fail NoSheet.over(steps) }
  fail NoSheet.no_pinning(room)
}

// Whether there's a sheet, and it's anything but the chart with blanks at the end. With no limit,
// the sheet is the chart.
pub fn differs_from_chart(tunes: Tunes, room: Room?) -> Bool {
  claim if room is some(size) and Barrel.with_size(tunes, size) is some(sheet) {
    chart = Barrel(tunes)
    result
      == (sheet.starts != chart.starts
        or any step, note in sheet.pins { note != (chart.pins.get(step) else :rest) })
  } else {
    not result
  }

  // Someone who isn't warned can pin from the sheet, and take the start marks from the chart.
  claim if not result and room is some(size) and Barrel.with_size(tunes, size) is some(sheet) {
    every i, tune in tunes { plays(sheet.pins, Barrel(tunes).starts[i], tune) }
  }

  sheet = Barrel.with_size(tunes, room else return false) else return false
  not sheet.only_adds_blanks_to(Barrel(tunes))
}

pub fn write(chimes: [Chime], barrel: Barrel) -> Text {
  var lines: List<Text> = ["Barrel: {wording.steps(barrel.size())}"]
  for bell in bells {
    steps = steps_pinned(barrel.pins, bell).map(step => "{step}")
    lines.push("Bell {bell.letter}: {if steps.is_empty() { "none" } else { steps.join(", ") }}")
  }

  for index, chime in chimes {
    if chime.notes.is_empty() { continue }

    // A link can put a line break in a name, which the page shows as a space.
    name = chime.title().words().list().join(" ")
    lines.push("{index + 1}. {name}: start {barrel.starts[index] + 1}, length {chime.notes.size}")
  }

  lines.join("\n")
}

// The steps, counted from 1, that have a pin for this bell.
fn steps_pinned(pins: [Note], bell: Note) -> List<Int> {
  claim every step in result { 1 <= step <= pins.size and pins[step - 1] == bell }
  claim every at, note in pins { note != bell or result.has(at + 1) }
  claim every i in 1..result.size { result[i - 1] < result[i] }

  var steps = List<Int>()
  for at, note in pins {
    if note == bell { steps.push(at + 1) }
  }

  steps
}
