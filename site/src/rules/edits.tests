import ./barrel { Barrel }
import ./notes { spell, tune }

expect apply(:change(1, :g), tune("C D E")) == tune("C G E")
expect apply(:remove(0), tune("C D E")) == tune("D E")
expect apply(:insert(3, :g), tune("C D E")) == tune("C D E G")
expect apply(:change(3, :g), tune("C D E")) is none
expect apply(:insert(0, :g), tune("C".repeat(16))) is none

fn advice(spelled: [Str]) -> List<(Size, Text, Size)> {
  suggest(spelled.map(tune)).map(found => (found.index, spell(found.edited), found.saves))
}

expect advice([]) == []
expect advice(["C"]) == []

test "a changed note can put one tune inside another" {
  expect advice(["C D E F G A", "D E B G"]) == [(0, "C D E B G A", 4), (1, "D E F G", 4)]
}

test "so can a note that's removed or added" {
  found = advice(["C D E F G A", "D E B F G"])
  expect found == [(1, "D E F G", 5), (0, "C D E B F G A", 4)]
}

test "a tie goes to the smallest move in pitch" {
  expect advice(["C D E F G", "A"]).has((1, "G", 1))
}

// In each of these, the first tune has both of the ways to mend the second.
test "even an octave's move is less noticeable than a rest" {
  expect advice(["D - G A D C' G", "D C G"]).has((1, "D C' G", 3))
}

test "a rest is less noticeable than a dropped note" {
  expect advice(["C D G A B C D - G A", "C D E G A"]).has((1, "C D - G A", 5))
}

test "a dropped note is less noticeable than an added one" {
  expect advice(["C D E F G A B C D G A", "C D E G A"]).has((1, "C D G A", 5))
}

test "a chime is never silenced to save room" {
  expect advice(["C - D", "G"]).has((1, "D", 1))
  expect advice(["G -"]) == [(0, "G G", 1)]
}

type ShortTune = List<Note> where it.size <= 5
type FewTunes = List<ShortTune> where it.size <= 4

test "making a suggested edit saves what it said" (few: FewTunes) {
  tunes: Tunes = few.map(notes => notes.list())
  for found in suggest(tunes) {
    var after = copy tunes
    after[found.index] = apply(found.change, tunes[found.index]) else panic("it should apply")
    expect Barrel(tunes).size() - Barrel(after).size() == found.saves
  }
}

// With so few kinds of note, tunes are often one edit apart, or differ only by their rests.
type Few = Note where it is :rest | :c | :d
type PlainTune = List<Few> where it.size <= 4
type PlainTunes = List<PlainTune> where it.size <= 4

fn as_heard(notes: [Note]) -> Text { spell(notes).replace("-", " ").trim() }

test "each tune saves the most that it can while it rings and sounds like no other" (
  few: PlainTunes,
) {
  tunes: Tunes = few.map(notes => tune(spell(notes.map(note => note))))
  for index, notes in tunes {
    var taken = tunes.map(other => as_heard(other))
    taken[index] = ""
    allowed = all_edits(notes.size)
      .filter_map(change => apply(change, notes))
      .filter(edited => not taken.has(as_heard(edited)))
    savings =
      allowed.map(edited => Barrel(tunes).size() - Barrel(replaced(tunes, index, edited)).size())
    found = best_edit(tunes, index)
    expect found?.saves == savings.filter(saves => saves > 0).max()
    if found is some(best) { expect allowed.has(best.edited) }
  }
}
