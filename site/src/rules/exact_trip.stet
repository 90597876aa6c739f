part of route

// `spacings[from][to]` has each number of steps that there may be between two stops. None is less
// than their gap.
pub type Spacings = List<List<List<Size>>>

// A visit, with the stops that are then left, from which no way home has the right length.
data DeadEnd { here: Visit, left: Stops }

// A round trip of exactly this length, if there is one.
pub fn trip_of_length(gaps: Gaps, spacings: Spacings, length: Size) -> List<Visit>? {
  home = gaps.size - 1
  var dead_ends = Set<DeadEnd>()
  start = Visit { stop: home, place: 0 }
  way_home(find_costs(gaps), spacings, length, start, all_before(home), edit dead_ends)
}

// The rest of such a trip, from this visit on.
fn way_home(
  costs: Costs,
  spacings: Spacings,
  length: Size,
  here: Visit,
  left: Stops,
  edit dead_ends: Set<DeadEnd>,
) -> List<Visit>? {
  if here.place + costs[left][here.stop] > length or dead_ends.has(DeadEnd { here, left }) {
    return none
  }

  home = spacings.size - 1
  if left == 0 and spacings[here.stop][home].has(length - here.place) {
    return [here, Visit { stop: home, place: length }]
  }

  for stop in 0..home {
    if not has(left, stop) { continue }
    for steps in spacings[here.stop][stop] {
      next = Visit { stop, place: here.place + steps }
      rest =
        way_home(costs, spacings, length, next, without(left, stop), edit dead_ends) else continue
      return [here] + rest
    }
  }

  dead_ends.add(DeadEnd { here, left })
  none
}
