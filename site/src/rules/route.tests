test "one stop goes round to itself" {
  expect shortest_trip([[3]]) == [Visit { stop: 0, place: 0 }, Visit { stop: 0, place: 3 }]
}

test "the nearest stop isn't taken when it leads to a long way home" {
  trip = shortest_trip([[9, 9, 2], [2, 9, 9], [1, 2, 9]])
  expect trip.map(visit => (visit.stop, visit.place)) == [(2, 0), (1, 2), (0, 4), (2, 6)]
}

test "a trip of an exact length takes whichever order and spacings give it" {
  gaps: Gaps = [[9, 2, 4], [3, 9, 1], [1, 3, 9]]
  spacings: Spacings = [[[9], [2, 4], [4]], [[3], [9], [1]], [[1], [3], [9]]]
  expect List
      .filled_by(12, length => length)
      .filter(length => trip_of_length(gaps, spacings, length) is not none)
    == [4, 6, 10]
  trip = trip_of_length(gaps, spacings, 10) else []
  expect trip.map(visit => (visit.stop, visit.place)) == [(2, 0), (1, 3), (0, 6), (2, 10)]
}
