test "one stop goes round to itself" {
  expect shortest_trip([[3]]) == [Visit { stop: 0, place: 0 }, Visit { stop: 0, place: 3 }]
}

test "the nearest stop isn't taken when it leads to a long way home" {
  trip = shortest_trip([[9, 9, 2], [2, 9, 9], [1, 2, 9]])
  expect trip.map(visit => (visit.stop, visit.place)) == [(2, 0), (1, 2), (0, 4), (2, 6)]
}
