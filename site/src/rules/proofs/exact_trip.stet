part of route

pub spec fn is_table(spacings: Spacings) -> Bool {
  1 <= spacings.size <= max_stops and every row in spacings { row.size == spacings.size }
}

pub spec fn are_spacings(gaps: Gaps, spacings: Spacings) -> Bool {
  require is_square(gaps)

  is_table(spacings) and spacings.size == gaps.size and every from, row in spacings {
    every to, choices in row {
      every steps in choices { gaps[from][to] <= steps }
    }
  }
}

// Whether this goes by the spacings from `first` to home, and gets there at `length`.
pub spec fn is_way_home(spacings: Spacings, trip: [Visit], first: Visit, length: Size) -> Bool {
  require is_table(spacings)

  trip.size >= 2
    and trip[0] == first
    and trip[trip.size - 1] == Visit { stop: spacings.size - 1, place: length }
    and every visit in trip { visit.stop < spacings.size }
    and every i in 0..trip.size - 1 {
      any steps in spacings[trip[i].stop][trip[i + 1].stop] {
        trip[i].place + steps == trip[i + 1].place
      }
    }
}

// Whether some way from a stop, through all those that are left, gets home in exactly `length`.
spec fn can_finish(spacings: Spacings, left: Stops, from: Size, length: Int) -> Bool {
  require is_table(spacings) and from < spacings.size
  decreases left

  home = spacings.size - 1
  (left == 0 and any steps in spacings[from][home] { steps == length }) or any next in 0..home {
    has(left, next) and any steps in spacings[from][next] {
      can_finish(spacings, without(left, next), next, length - steps)
    }
  }
}

pub spec fn has_trip_of(spacings: Spacings, length: Int) -> Bool {
  require is_table(spacings)

  can_finish(spacings, all_before(spacings.size - 1), spacings.size - 1, length)
}

spec fn are_dead(dead_ends: Set<DeadEnd>, spacings: Spacings, length: Size) -> Bool {
  require is_table(spacings)

  every end in dead_ends {
    end.here.stop < spacings.size
      and not can_finish(spacings, end.left, end.here.stop, length - end.here.place)
  }
}

// Whether no way home is shorter than its cost, so that the search may give up on one that is.
spec fn are_floors(costs: Costs, spacings: Spacings) -> Bool {
  require is_table(spacings)

  every row in costs { row.size == spacings.size } and every left: Stops {
    every from in 0..spacings.size {
      every length: Int {
        if left < costs.size and can_finish(spacings, left, from, length) {
          costs[left][from] <= length
        }
      }
    }
  }
}

proof fn costs_are_floors(gaps: Gaps, costs: Costs, spacings: Spacings) {
  require is_square(gaps) and has_rows(gaps, costs) and are_best(gaps, costs)
  require are_spacings(gaps, spacings)
  claim are_floors(costs, spacings)

  prove every left: Stops {
    every from in 0..spacings.size {
      every length: Int {
        if left < costs.size and can_finish(spacings, left, from, length) {
          costs[left][from] <= length
        }
      }
    }
  } by {
    cost_is_floor(gaps, costs, spacings, left, from, length)
  }
}

proof fn cost_is_floor(
  gaps: Gaps,
  costs: Costs,
  spacings: Spacings,
  left: Stops,
  from: Size,
  length: Int,
) {
  require is_square(gaps) and has_rows(gaps, costs) and are_best(gaps, costs)
  require are_spacings(gaps, spacings) and left < costs.size and from < gaps.size
  require can_finish(spacings, left, from, length)
  decreases left
  claim costs[left][from] <= length

  prove every next in 0..gaps.size - 1 {
    every steps in spacings[from][next] {
      if has(left, next) and can_finish(spacings, without(left, next), next, length - steps) {
        costs[without(left, next)][next] <= length - steps
      }
    }
  } by {
    cost_is_floor(gaps, costs, spacings, without(left, next), next, length - steps)
  }
}

// Whether `steps` on from one stop's place is as far as one can go without passing another's.
pub spec fn is_next_after(places: [Int], from: Int, place: Int) -> Bool {
  require 0 <= from < places.size

  places[from] < place and every other in places { other <= places[from] or place <= other }
}

// Whether the stops can stand at these places on a ring of this length, with home at 0, so that
// each is one of its spacings from the next.
pub spec fn is_spaced_ring(spacings: Spacings, places: [Int], length: Int) -> Bool {
  require is_table(spacings)

  home = spacings.size - 1
  places.size == spacings.size and places[home] == 0 and every from, place in places {
    0 <= place < length and every to in 0..places.size {
      arrival = if to == home { length } else { places[to] }
      (to == from or places[to] != place)
        and if is_next_after(places, from, arrival) {
          any steps in spacings[from][to] { place + steps == arrival }
        }
    }
  }
}

pub proof fn ring_is_a_trip(spacings: Spacings, places: [Int], length: Int) {
  require is_table(spacings) and is_spaced_ring(spacings, places, length)
  claim has_trip_of(spacings, length)

  ring_finishes(spacings, places, length, all_before(spacings.size - 1), spacings.size - 1)
}

// Going round the ring in the order of the places is a way home.
proof fn ring_finishes(spacings: Spacings, places: [Int], length: Int, left: Stops, from: Size) {
  require is_table(spacings) and is_spaced_ring(spacings, places, length) and from < spacings.size
  require left < 1024 and every stop in 0..max_stops {
    has(left, stop) == (stop < spacings.size - 1 and places[from] < places[stop])
  }

  decreases left
  claim can_finish(spacings, left, from, length - places[from])

  if earliest(places, left, spacings.size - 1) is some(next) {
    prove is_next_after(places, from, places[next])
    ring_finishes(spacings, places, length, without(left, next), next)
  } else {
    none_left(left)
  }
}

proof fn none_left(left: Stops) {
  require left < 1024 and every stop in 0..max_stops { not has(left, stop) }
  claim left == 0
}
