// Finds the shortest round trip through a few stops, by the method of Held and Karp. The stops are
// numbered from 0, and the trip begins and ends at the last one, which is called home.

pub const max_stops = 10

// `gaps[from][to]` is the number of steps between two stops.
pub type Gaps = List<List<Size>>

// A stop on the trip, and how many steps it took to get there.
pub data Visit { stop: Size, place: Size }

// A set of stops, with a bit for each.
type Stops = u16

fn has(stops: Stops, stop: Size) -> Bool { ((stops >> stop) & 1) == 1 }

fn without(stops: Stops, stop: Size) -> Stops { stops & ~(u16(1) << stop) }

fn all_before(stop: Size) -> Stops { (u16(1) << stop) - 1 }

// `costs[left][from]` is the fewest steps in which to go from a stop, through all the stops that
// are left, and home.
type Costs = List<List<Size>>

// The stop to go to next, and the steps from here to home by way of it.
fn best_move(gaps: Gaps, costs: Costs, left: Stops, from: Size) -> (Size, Size) {
  home = gaps.size - 1
  var best: Size = home, least = gaps[from][home]
  for next in 0..home {
    if not has(left, next) { continue }
    cost = gaps[from][next] + costs[without(left, next)][next]
    if best == home or cost < least { (best, least) = (next, cost) }
  }

  (best, least)
}

// A set's number is higher than its subsets', so their costs are ready when it needs them.
fn find_costs(gaps: Gaps) -> Costs {
  var costs = Costs()
  for left in 0..=all_before(gaps.size - 1) {
    costs.push(List.filled_by(gaps.size, from => best_move(gaps, costs, left, from).1))
  }

  costs
}

// The first and the last visit are both to home, so the last one's place is the trip's length.
pub fn shortest_trip(gaps: Gaps) -> List<Visit> {
  require 1 <= gaps.size <= max_stops

  costs = find_costs(gaps)
  home = gaps.size - 1
  var here = Visit { stop: home, place: 0 }, left = all_before(home)
  var trip: List<Visit> = [here]
  loop {
    (next, _) = best_move(gaps, costs, left, here.stop)
    here = Visit { stop: next, place: here.place + gaps[here.stop][next] }
    trip.push(here)
    if next == home { return trip }
    left = without(left, next)
  }
}
