import sim
import ./notes { spell, tune }

fn pinned(spelled: [Str]) -> Barrel { Barrel(spelled.map(tune)) }

expect pinned([]).size() == 0
expect pinned(["", ""]).starts == [0, 0]
expect pinned(["C D E", "F G"]).size() == 5
expect pinned(["C D E F", "D E", "C D E F", ""]).size() == 4

test "an ending doubles as a beginning, on both sides of the seam" {
  barrel = pinned(["C D E F", "E F G C"])
  expect spell(barrel.pins) == "E F G C D"
  expect barrel.starts == [3, 0]
}

test "a tune that repeats itself goes round more than once" {
  barrel = pinned(["C G C G C G C"])
  expect spell(barrel.pins) == "C G"
  expect spell(barrel.read(0, 7)) == "C G C G C G C"
}

test "the Westminster quarters fit on twenty steps, as they do in the real clock" {
  (one, two, three, four, five) = ("AGFC", "FAGC", "FGAF", "AFGC", "CGAF")
  expect pinned([one, two + three, four + five + one, two + three + four + five]).size() == 20
}

// With only a few kinds of note, tunes often overlap.
type Few = Note where it is :rest | :c | :d
type ShortTune = List<Few> where it.size <= 5
type FewTunes = List<ShortTune> where it.size <= 4

fn widened(few: FewTunes) -> Tunes { few.map(notes => notes.map(note => note)) }

fn expect_exact(tunes: Tunes) {
  barrel = Barrel(tunes)
  for i, notes in tunes {
    var step = barrel.starts[i]
    for note in notes {
      expect barrel.pins[step] == note
      step = if step + 1 == barrel.size() { 0 } else { step + 1 }
    }
  }
}

test "every tune reads back from its start mark" (tunes: Tunes, few: FewTunes) {
  expect_exact(tunes)
  expect_exact(widened(few))
}

// Tries every way of filling the rest of a barrel, with no notion of overlaps or of an order.
fn can_fit(tunes: Tunes, pins: [Note], size: Size) -> Bool {
  if pins.size < size {
    return [Note.rest, :c, :d].any(note => can_fit(tunes, pins + [note], size))
  }

  unrolled = "{spell(pins)} ".repeat(6)
  tunes.all(notes => unrolled.contains(spell(notes)))
}

test "no smaller barrel has all the tunes" (few: FewTunes) {
  tunes = widened(few)
  for size in 0..min(Barrel(tunes).size(), 7) { expect not can_fit(tunes, [], size) }
}

test "part of a tune takes no room, wherever it's listed" (few: FewTunes) {
  var tunes = widened(few)
  if tunes.is_empty() { return }
  size = Barrel(tunes).size()
  whole = tunes[Sim.below(tunes.size)]
  end = Sim.below(whole.size + 1)
  part = whole[Sim.below(end + 1)..end].list()
  tunes.insert(Sim.below(tunes.size + 1), part)
  expect Barrel(tunes).size() == size
}
