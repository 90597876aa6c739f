part of route

// `spacings[from][to]` has each number of steps that there may be between two stops. None is less
// than their gap.
pub type Spacings = List<List<List<Size>>>

// A visit, with the stops that are then left, from which no way home has the right length.
data DeadEnd { here: Visit, left: Stops }

// A round trip of exactly this length, if there is one.
pub fn trip_of_length(gaps: Gaps, spacings: Spacings, length: Size) -> List<Visit>? {
  proved require is_square(gaps) and are_spacings(gaps, spacings)
  claim if result is some(trip) {
    is_way_home(spacings, trip, Visit { stop: gaps.size - 1, place: 0 }, length)
      and every stop in 0..gaps.size {
        any visit in trip { visit.stop == stop }
      }
  }

  claim if result is none { not has_trip_of(spacings, length) }

  costs = find_costs(gaps)
  proof costs_are_floors(gaps, costs, spacings)
  home = gaps.size - 1
  var dead_ends = Set<DeadEnd>()
  start = Visit { stop: home, place: 0 }
  way_home(costs, spacings, length, start, all_before(home), edit dead_ends)
}

// The rest of such a trip, from this visit on.
fn way_home(
  costs: Costs,
  spacings: Spacings,
  length: Size,
  here: Visit,
  left: Stops,
  edit dead_ends: Set<DeadEnd>,
) -> List<Visit>? {
  proved require is_table(spacings) and are_floors(costs, spacings)
  proved require left < costs.size and here.stop < spacings.size
  proved require are_dead(dead_ends, spacings, length)
  decreases left
  claim are_dead(dead_ends, spacings, length)
  claim if result is none {
    not can_finish(spacings, left, here.stop, length - here.place)
  }

  claim if result is some(trip) {
    is_way_home(spacings, trip, here, length) and every stop in 0..spacings.size - 1 {
      if has(left, stop) {
        any visit in trip { visit.stop == stop }
      }
    }
  }

  if here.place + costs[left][here.stop] > length or dead_ends.has(DeadEnd { here, left }) {
    return none
  }

  home = spacings.size - 1
  if left == 0 and spacings[here.stop][home].has(length - here.place) {
    return [here, Visit { stop: home, place: length }]
  }

  for stop in 0..home {
    invariant every tried in 0..stop {
      if has(left, tried) {
        every steps in spacings[here.stop][tried] {
          not can_finish(spacings, without(left, tried), tried, length - here.place - steps)
        }
      }
    }

    if not has(left, stop) { continue }
    for done, steps in spacings[here.stop][stop] {
      invariant every tried in spacings[here.stop][stop][..done] {
        not can_finish(spacings, without(left, stop), stop, length - here.place - tried)
      }

      if here.place + steps > length { continue }
      next = Visit { stop, place: here.place + steps }
      rest =
        way_home(costs, spacings, length, next, without(left, stop), edit dead_ends) else continue
      return [here] + rest
    }
  }

  dead_ends.add(DeadEnd { here, left })
  none
}
