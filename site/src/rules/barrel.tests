import sim
import ./notes { spell, tune }
import ./samples { RestOrCD }

fn pinned(spelled: [Str]) -> Barrel { Barrel(spelled.map(tune)) }

expect pinned([]).size() == 0
expect pinned(["", ""]).starts == [0, 0]
expect pinned(["C D E", "F G"]).size() == 5
expect pinned(["C D E F", "D E", "C D E F", ""]).size() == 4

test "an ending doubles as a beginning, on both sides of the seam" {
  barrel = pinned(["C D E F", "E F G C"])
  expect spell(barrel.pins) == "E F G C D"
  expect barrel.starts == [3, 0]
}

test "a tune that repeats itself goes round more than once" {
  barrel = pinned(["C G C G C G C"])
  expect spell(barrel.pins) == "C G"
  expect spell(barrel.read(0, 7)) == "C G C G C G C"
}

test "the Westminster quarters fit on twenty steps, as they do in the real clock" {
  (one, two, three, four, five) = ("AGFC", "FAGC", "FGAF", "AFGC", "CGAF")
  expect pinned([one, two + three, four + five + one, two + three + four + five]).size() == 20
}

type ShortTune = List<RestOrCD> where it.size <= 5
type FewTunes = List<ShortTune> where it.size <= 4

fn widened(few: FewTunes) -> Tunes { few.map(notes => notes.map(note => note)) }

fn expect_exact(tunes: Tunes, barrel: Barrel) {
  for i, notes in tunes {
    var step = barrel.starts[i]
    for note in notes {
      expect barrel.pins[step] == note
      step = if step + 1 == barrel.size() { 0 } else { step + 1 }
    }
  }
}

test "every tune reads back from its start mark" (tunes: Tunes, few: FewTunes) {
  expect_exact(tunes, Barrel(tunes))
  expect_exact(widened(few), Barrel(widened(few)))
}

// Tries every way of filling the rest of a barrel, with no notion of overlaps or of an order.
fn can_fit(tunes: Tunes, pins: [Note], size: Size) -> Bool {
  if pins.size < size {
    return [Note.rest, :c, :d].any(note => can_fit(tunes, pins + [note], size))
  }

  unrolled = "{spell(pins)} ".repeat(6)
  tunes.all(notes => unrolled.contains(spell(notes)))
}

test "no smaller barrel has all the tunes" (few: FewTunes) {
  tunes = widened(few)
  for size in 0..min(Barrel(tunes).size(), 7) { expect not can_fit(tunes, [], size) }
}

test "part of a tune takes no room, wherever it's listed" (few: FewTunes) {
  var tunes = widened(few)
  if tunes.is_empty() { return }
  size = Barrel(tunes).size()
  whole = tunes[Sim.below(tunes.size)]
  end = Sim.below(whole.size + 1)
  part = whole[Sim.below(end + 1)..end].list()
  tunes.insert(Sim.below(tunes.size + 1), part)
  expect Barrel(tunes).size() == size
}

fn pins_on(size: Size, spelled: [Str]) -> Text? {
  Barrel.with_size(spelled.map(tune), size).map(barrel => spell(barrel.pins))
}

expect pins_on(2, []) == "- -"
expect pins_on(4, ["C D E", "F G"]) is none

test "a larger barrel is the smallest one and then blanks, if that plays" {
  expect pins_on(5, ["C D E F", "E F G C"]) == "E F G C D"
  expect pins_on(7, ["C D E", "F G"]) == "F G C D E - -"

  // The rest that crossed the seam is read from a blank step.
  expect pins_on(4, ["- C -"]) == "- C - -"
}

test "tunes are moved off the seam before blanks are put there" {
  expect pins_on(8, ["C D E F", "E F G C"]) == "C D E F G C - -"
  expect pins_on(6, ["C G C G C"]) == "C G C G C -"
}

test "a barrel of any size plays every tune" (tunes: Tunes, few: FewTunes, extra: u8) {
  for written in [tunes, widened(few)] {
    size = steps_needed(written) + extra % 20
    if Barrel.with_size(written, size) is some(barrel) {
      expect barrel.size() == size
      expect_exact(written, barrel)
    } else {
      expect size < written.sum(notes => notes.size)
    }
  }
}

test "with no step to spare for a blank, the tunes reach exactly round or not at all" {
  expect pins_on(3, ["C G C G C"]) is none
  expect pins_on(4, ["C G C G C"]) == "C G C G"

  // These overlap by three notes or by one at each end, and take nine steps in a line.
  pair: List<Str> = ["C D C E F E", "E F E C D C"]
  expect pins_on(6, pair) == "E F E C D C"
  expect pins_on(7, pair) is none
  expect pins_on(8, pair) == "E F E C D C E F"
  expect pins_on(9, pair) == "C D C E F E C D C"
}

test "there's a barrel of a size if any pinning of that size has all the tunes" (few: FewTunes) {
  tunes = widened(few)
  for size in 1..=7 {
    expect (Barrel.with_size(tunes, size) is not none) == can_fit(tunes, [], size)
  }
}

// These are cut from a ring, so they often need all of it, and overlap in more ways than one.
type TwoBells = Note where it is :c | :d
type Ring = List<TwoBells> where 1 <= it.size <= 40

test "tunes that were read off a barrel can be pinned on one of its size" (ring: Ring) {
  var tunes = List<Tune>()
  for _ in 0..max_tunes {
    start = Sim.below(ring.size)
    tunes.push(List.filled_by(6 + Sim.below(11), i => ring[(start + i) % ring.size]))
  }

  barrel = Barrel.with_size(tunes, ring.size) else panic("the ring itself would do")
  expect barrel.size() == ring.size
  expect_exact(tunes, barrel)
}
