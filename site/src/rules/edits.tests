import ./barrel { Barrel }
import ./notes { spell, tune }
import ./samples { RestOrCD, as_heard, starred }

expect apply(:change(1, :g), tune("C D E")) == tune("C G E")
expect apply(:remove(0), tune("C D E")) == tune("D E")
expect apply(:insert(3, :g), tune("C D E")) == tune("C D E G")
expect apply(:change(3, :g), tune("C D E")) is none
expect apply(:insert(0, :g), tune("C".repeat(16))) is none

// A star marks a locked note.
fn advice(spelled: [Str]) -> List<(Size, Text, Size)> {
  locks = spelled.map(text => starred(text).locks)
  suggest(spelled.map(text => starred(text).notes), locks)
    .map(found => (found.index, spell(found.edited), found.saves))
}

expect advice([]) == []
expect advice(["C"]) == []

test "a changed note can put one tune inside another" {
  expect advice(["C D E F G A", "D E B G"]) == [(0, "C D E B G A", 4), (1, "D E F G", 4)]
}

test "a note that's removed or added can put one tune inside another" {
  found = advice(["C D E F G A", "D E B F G"])
  expect found == [(1, "D E F G", 5), (0, "C D E B F G A", 4)]
}

test "a tie goes to the smallest move in pitch" {
  expect advice(["C D E F G", "A"]).has((1, "G", 1))
}

// In each of these, the first tune has both of the ways to mend the second.
test "even an octave's move is less noticeable than a rest" {
  expect advice(["D - G A D C' G", "D C G"]).has((1, "D C' G", 3))
}

test "a rest is less noticeable than a dropped note" {
  expect advice(["C D G A B C D - G A", "C D E G A"]).has((1, "C D - G A", 5))
}

test "a dropped note is less noticeable than an added one" {
  expect advice(["C D E F G A B C D G A", "C D E G A"]).has((1, "C D G A", 5))
}

test "a chime is never silenced to save room" {
  expect advice(["C - D", "G"]).has((1, "D", 1))
  expect advice(["G -"]) == [(0, "G G", 1)]
}

test "a locked note is neither changed nor dropped, but its twin may be" {
  expect advice(["C D E G*", "C D E A"]).has((0, "C D E A G", 3))
  found = best_edit([tune("G G A"), tune("C G A C'")], [[0], []], 0)
  expect found?.change == :remove(1)
}

test "locked neighbors aren't parted" {
  expect advice(["C D E* G*", "C D E A"]).has((0, "A D E G", 1))
}

test "a wholly locked tune is offered no edit, and the others keep theirs" {
  expect advice(["C* D* E* G*", "C D E A"]) == [(1, "C D E", 4)]
}

type ShortTune = List<Note> where it.size <= 5
type FewTunes = List<ShortTune> where it.size <= 4

test "making a suggested edit saves what it said" (few: FewTunes) {
  tunes: Tunes = few.map(notes => notes.list())
  for found in suggest(tunes, tunes.map(_ => [])) {
    var after = copy tunes
    after[found.index] = apply(found.change, tunes[found.index]) else panic("it should apply")
    expect Barrel(tunes).size() - Barrel(after).size() == found.saves
  }
}

type PlainTune = List<RestOrCD> where it.size <= 4
type PlainTunes = List<PlainTune> where it.size <= 4

test "each tune saves the most that it can while it rings and sounds like no other" (
  few: PlainTunes,
) {
  tunes: Tunes = few.map(notes => tune(spell(notes.map(note => note))))
  for index, notes in tunes {
    var taken = tunes.map(other => as_heard(other))
    taken[index] = ""
    allowed = all_edits(notes.size)
      .filter_map(change => apply(change, notes))
      .filter(edited => not taken.has(as_heard(edited)))
    savings =
      allowed.map(edited => Barrel(tunes).size() - Barrel(replaced(tunes, index, edited)).size())
    found = best_edit(tunes, tunes.map(_ => []), index)
    expect found?.saves == savings.filter(saves => saves > 0).max()
    if found is some(best) { expect allowed.has(best.edited) }
  }
}

type MarkedTune = List<(RestOrCD, Bool)> where it.size <= 4
type MarkedTunes = List<MarkedTune> where it.size <= 3

// Whether the edit leaves each run of locked notes whole, going by the text of a tune in which each
// of those notes has a name of its own.
fn keeps_runs(change: Edit, marked: MarkedTune) -> Bool {
  var names = List.filled_by(marked.size, at => if marked[at].1 { "{at}" } else { " " })
  before = names.join("")
  match change {
    :change(at, _) => names[at] = " "
    :remove(at) => _ = names.remove(at)
    :insert(at, _) => names.insert(at, " ")
  }

  after = names.join("")
  before.contains(" ") and before.words().list().all(run => after.contains(run))
}

test "each tune saves the most that it can while its locked runs stay whole" (few: MarkedTunes) {
  tunes: Tunes = few.map(marked => tune(spell(marked.map(pair => pair.0))))
  locks = few.map(marked => List.filled_by(marked.size, at => Size(at)).filter(at => marked[at].1))
  for index, notes in tunes {
    var taken = tunes.map(other => as_heard(other)), most = 0
    taken[index] = ""
    for change in all_edits(notes.size) {
      edited = apply(change, notes) else continue
      if taken.has(as_heard(edited)) or not keeps_runs(change, few[index]) { continue }
      most = max(most, Barrel(tunes).size() - Barrel(replaced(tunes, index, edited)).size())
    }

    found = best_edit(tunes, locks, index)
    expect (found?.saves else 0) == most
    if found is some(best) { expect keeps_runs(best.change, few[index]) }
  }
}
