import ./examples { Example }
import ./notes { Tune, tune }
import ./room { Room }
import ./samples { RestOrEitherC, score_of }

fn named(name: Str, spelled: Str) -> Chime { Chime { id: 0, name, notes: tune(spelled) } }

fn castle_with(room: Room?) -> Score { score_of(Example.castle.score().chimes, room) }

fn sheet_of(written: Score) -> Text { write(written.chimes, barrel_for(written)) }

test "the castle's sheet is its chart, with no limit or with no steps spare" {
  expect sheet_of(castle_with(each(none, some(39)))) == """
    Barrel: 39 steps
    Bell C: 3, 29
    Bell D: 2, 4, 11, 27, 28
    Bell E: 1, 5, 9, 21, 25, 26, 30
    Bell F: 10, 18, 38
    Bell G: 6, 8, 12, 13, 20, 22, 24, 31, 34, 36, 39
    Bell A: 7, 14, 17, 19, 23, 37
    Bell B: 15
    Bell C': 16, 32, 35
    1. Open the gates: start 29, length 7
    2. The hour: start 34, length 9
    3. First quarter: start 39, length 4
    4. Half hour: start 1, length 6
    5. Third quarter: start 4, length 8
    6. Lunch: start 9, length 8
    7. Feed the swans: start 14, length 8
    8. Light the lamps: start 22, length 8
    """
}

test "spare steps are blank at the end, and a chime with no notes keeps its number to itself" {
  room: Room? = each(some(12), some(160), none)
  chimes = [
    named("Dawn", "C D E G"),
    named("Noon", "E G A B"),
    named("Tea", "D E"),
    named("Spare", ""),
    named("Dusk", "F - C'"),
  ]

  expect sheet_of(score_of(chimes, room)) == """
    Barrel: {room else 9} steps
    Bell C: 4
    Bell D: 5
    Bell E: 6
    Bell F: 1
    Bell G: 7
    Bell A: 8
    Bell B: 9
    Bell C': 3
    1. Dawn: start 4, length 4
    2. Noon: start 6, length 4
    3. Tea: start 5, length 2
    5. Dusk: start 1, length 3
    """
}

test "one unnamed note has one step, and no pins for the other bells" {
  expect sheet_of(score_of([named(" ", "G")])) == """
    Barrel: 1 step
    Bell C: none
    Bell D: none
    Bell E: none
    Bell F: none
    Bell G: 1
    Bell A: none
    Bell B: none
    Bell C': none
    1. Unnamed chime: start 1, length 1
    """
}

test "a name stays on its line" {
  expect sheet_of(score_of([named(" Thé  à\r\nBell C: 1 ", "- -")])).lines()[9..]
    == ["1. Thé à Bell C: 1: start 1, length 2"]
}

expect barrel_for(castle_with(33)) fails NoSheet.over(6)
expect barrel_for(score_of([named("Cuckoo", "C G C G C")], 3)) fails NoSheet.no_pinning(3)

fn number_in(text: Str) -> Int { text.to_int() else panic("it's a number") }

// Pins a barrel by nothing but the sheet's words, and plays each chime's line on it.
fn played_from(sheet: Str) -> (Int, List<Tune>) {
  lines = sheet.lines()
  size = number_in(lines[0].words().list()[1])
  var pins = List.filled(size, Note.rest)
  for line in lines[1..9] {
    words = line.replace(":", "").replace(",", "").words().list()
    for step in words[2..] {
      if step == "none" { continue }
      expect pins[number_in(step) - 1] == :rest
      pins[number_in(step) - 1] = tune(words[1])[0]
    }
  }

  var played = List<Tune>()
  for line in lines[9..] {
    [.., "start", start, "length", length] = line.replace(",", "").words().list()
      else panic("a chime's line ends with its start and length")
    expect 1 <= number_in(start) <= size
    played.push(List.filled_by(number_in(length), i => pins[(number_in(start) - 1 + i) % size]))
  }

  (size, played)
}

test "a barrel that's pinned from the castle's sheet plays the castle, whatever its room" {
  room = each(39..=160)
  castle = castle_with(room)
  expect played_from(sheet_of(castle)) == (room, castle.tunes())
}

type ShortTune = List<RestOrEitherC> where it.size <= 8
type FewTunes = List<ShortTune> where it.size <= 5

test "a barrel that's pinned from any sheet plays each chime" (few: FewTunes, extra: u8) {
  // A phrase that's played twice overlaps itself, and so tends to cross the seam.
  times = each(1, 2)
  spelled = few.map(phrase => "{notes.spell(phrase.map(note => note))} ".repeat(times))
  var written = score_of(spelled.map(it => named("Chime", it)))
  room = max(steps_needed(written.tunes()) + extra % 6, 1)
  written.room = room
  pinned = barrel_for(written) catch reason {
    expect reason == :no_pinning(room) and room < written.tunes().sum(it => it.size)
    return
  }

  expect played_from(write(written.chimes, pinned))
    == (room, written.tunes().filter(it => not it.is_empty()))
}
