import ./barrel { Tunes }
import ./notes { tune }

// These are pinned as E F G C D.
const pair: Tunes = ["C D E F", "E F G C", "", "D E", "E F G C"].map(tune)

expect sharers(Barrel(pair), pair, 0) == [[1, 4], [3], [1, 3, 4], [1, 4]]
expect readers(Barrel(pair), pair) == [4, 3, 2, 3, 2]
expect readers(Barrel([tune("C D C D")]), [tune("C D C D")]) == [1, 1]

expect [0, 1, 2, 3, 4].map(index => place(Barrel(pair), pair, index))
  == [:pinned(4), :pinned(4), :nowhere, :inside(0), :inside(1)]

test "notes that no other tune reads aren't counted as shared" {
  tunes: Tunes = [tune("C D E F"), tune("E F G A B")]
  expect place(Barrel(tunes), tunes, 1) == :pinned(2)
}

test "arcs that meet across the seam get different lanes, and a free lane is used again" {
  found = arcs(Barrel(pair), pair).map(arc => (arc.index, arc.start, arc.length, arc.lane))
  expect found == [(1, 0, 4, 0), (4, 0, 4, 1), (0, 3, 4, 2), (3, 4, 2, 3)]

  apart: Tunes = [tune("C D"), tune("E F")]
  expect arcs(Barrel(apart), apart).map(arc => arc.lane) == [0, 0]
}

test "a tune that's in two others is said to be inside the one whose pins it uses" {
  tunes: Tunes = [tune("A C D B B"), tune("F C D G"), tune("C D")]
  barrel = Barrel(tunes)
  expect barrel.starts[2] == barrel.starts[1] + 1 and place(barrel, tunes, 2) == :inside(1)
}
