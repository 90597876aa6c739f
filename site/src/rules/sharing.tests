import ./barrel { Tunes }
import ./notes { Note, spell, tune }
import ./samples { RestOrCD }

// These are pinned as E F G C D.
const pair: Tunes = ["C D E F", "E F G C", "", "D E", "E F G C"].map(tune)

expect sharers(Barrel(pair), pair, 0) == [[1, 4], [3], [1, 3, 4], [1, 4]]
expect readers(Barrel(pair), pair) == [4, 3, 2, 3, 2]
expect readers(Barrel([tune("C D C D")]), [tune("C D C D")]) == [1, 1]

expect [0, 1, 2, 3, 4].map(index => place(Barrel(pair), pair, index))
  == [:pinned(4), :pinned(4), :nowhere, :inside(0), :inside(1)]

test "notes that no other tune reads aren't counted as shared" {
  tunes: Tunes = [tune("C D E F"), tune("E F G A B")]
  expect place(Barrel(tunes), tunes, 1) == :pinned(2)
}

test "arcs that meet across the seam get different lanes, and a free lane is used again" {
  found = arcs(Barrel(pair), pair).map(arc => (arc.index, arc.start, arc.length, arc.lane))
  expect found == [(1, 0, 4, 0), (4, 0, 4, 1), (0, 3, 4, 2), (3, 4, 2, 3)]

  apart: Tunes = [tune("C D"), tune("E F")]
  expect arcs(Barrel(apart), apart).map(arc => arc.lane) == [0, 0]
}

test "a tune that's in two others is said to be inside the one whose pins it uses" {
  tunes: Tunes = [tune("A C D B B"), tune("F C D G"), tune("C D")]
  barrel = Barrel(tunes)
  expect barrel.starts[2] == barrel.starts[1] + 1 and place(barrel, tunes, 2) == :inside(1)
}

type ShortTune = List<RestOrCD> where it.size <= 6
type FewTunes = List<ShortTune> where it.size <= 6

test "what's said to be shared is what walking round from each start mark finds" (few: FewTunes) {
  tunes: Tunes = few.map(notes => notes.map(note => note))
  barrel = Barrel(tunes)
  var visitors = List.filled(barrel.size(), List<Size>())
  var walks = List.filled(tunes.size, List<Size>())
  for index, notes in tunes {
    var step = barrel.starts[index]
    for _ in notes {
      walks[index].push(step)
      if not visitors[step].has(index) { visitors[step].push(index) }
      step = if step + 1 == barrel.size() { 0 } else { step + 1 }
    }
  }

  expect readers(barrel, tunes) == visitors.map(all => all.size)
  for index, walk in walks {
    others = walk.map(step => visitors[step].filter(other => other != index))
    expect sharers(barrel, tunes, index) == others

    // Of two tunes that are the same, the first is the one that takes the room.
    is_free = tunes[..index].has(tunes[index])
      or tunes.any(whole => whole != tunes[index] and spell(whole).contains(spell(tunes[index])))
    match place(barrel, tunes, index) {
      :nowhere => expect walk.is_empty()
      :pinned(shared) => {
        expect not is_free and not walk.is_empty()
        expect shared == others.count(all => not all.is_empty())
      }
      :inside(host) => {
        expect is_free and spell(tunes[host]).contains(spell(tunes[index]))
        expect others.all(all => all.has(host))
      }
    }
  }

  drawn = arcs(barrel, tunes)
  expect drawn.size == tunes.count(notes => not notes.is_empty())
  for i, arc in drawn {
    expect arc.start == walks[arc.index][0] and arc.length == walks[arc.index].size
    for earlier in drawn[..i].filter(other => other.lane == arc.lane) {
      expect not walks[arc.index].any(step => walks[earlier.index].has(step))
    }
  }
}
