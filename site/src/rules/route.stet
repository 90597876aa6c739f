// Finds a round trip through a few stops: the shortest, by the method of Held and Karp, or in
// exact_trip.stet one of an exact length. The stops are numbered from 0, and a trip begins and ends
// at the last one, which is called home.
part exact_trip
part proofs/exact_trip
part proofs/route

pub const max_stops = 11

// `gaps[from][to]` is the number of steps between two stops.
pub type Gaps = List<List<u8>>

pub spec fn is_square(gaps: Gaps) -> Bool {
  1 <= gaps.size <= max_stops and every row in gaps { row.size == gaps.size }
}

// A stop on the trip, and how many steps it took to get there.
pub data Visit { stop: Size, place: Size }

// Whether this goes from home through every stop and home again, and counts its steps rightly.
pub spec fn is_round_trip(gaps: Gaps, trip: [Visit]) -> Bool {
  require is_square(gaps)

  is_path(gaps, trip)
    and trip.size >= 2
    and trip[trip.size - 1].stop == gaps.size - 1
    and every stop in 0..gaps.size {
      any visit in trip { visit.stop == stop }
    }
}

pub spec fn is_path(gaps: Gaps, trip: [Visit]) -> Bool {
  require is_square(gaps)

  trip.size >= 1
    and trip[0].stop == gaps.size - 1
    and trip[0].place == 0
    and every visit in trip { visit.stop < gaps.size }
    and every i in 1..trip.size {
      trip[i].place == trip[i - 1].place + gaps[trip[i - 1].stop][trip[i].stop]
    }
}

// A set of stops, with a bit for each.
type Stops = u16

fn has(stops: Stops, stop: Size) -> Bool {
  require stop < max_stops

  ((stops >> stop) & 1) == 1
}

fn without(stops: Stops, stop: Size) -> Stops {
  require stop < max_stops
  claim result <= stops and (result < stops) == has(stops, stop)
  claim every other in 0..max_stops { has(result, other) == (has(stops, other) and other != stop) }

  stops & ~(u16(1) << stop)
}

fn all_before(stop: Size) -> Stops {
  require stop < max_stops
  claim result < 1024
  claim every other in 0..max_stops { has(result, other) == (other < stop) }

  (u16(1) << stop) - 1
}

// `costs[left][from]` is the fewest steps in which to go from a stop, through all the stops that
// are left, and home.
type Costs = List<List<Size>>

// The stop to go to next, and the steps from here to home by way of it.
fn best_move(gaps: Gaps, costs: Costs, left: Stops, from: Size) -> (Size, Size) {
  proved require is_square(gaps) and from < gaps.size
  proved require has_rows(gaps, costs) and left <= costs.size
  claim is_move(gaps, costs, left, from, result.0, result.1)
  claim is_least(gaps, costs, left, from, result.1)
  claim result.1 <= 256 * (Int(left) + 1)

  home = gaps.size - 1
  var best: Size = home, least: Size = gaps[from][home]
  for next in 0..home {
    if not has(left, next) { continue }
    cost = gaps[from][next] + costs[without(left, next)][next]
    if best == home or cost < least { (best, least) = (next, cost) }
  }

  (best, least)
}

// A set's number is higher than its subsets', so their costs are ready when it needs them.
fn find_costs(gaps: Gaps) -> Costs {
  proved require is_square(gaps)
  claim result.size == Int(all_before(gaps.size - 1)) + 1
  claim has_rows(gaps, result) and are_best(gaps, result)

  var costs = Costs()
  for left in 0..all_before(gaps.size - 1) + 1 {
    costs.push(List.filled_by(gaps.size, from => best_move(gaps, costs, left, from).1))
  }

  costs
}

pub fn shortest_length(gaps: Gaps) -> Size {
  proved require is_square(gaps)
  claim never panics
  claim terminates

  home = gaps.size - 1
  find_costs(gaps)[all_before(home)][home]
}

pub fn shortest_trip(gaps: Gaps) -> List<Visit> {
  proved require is_square(gaps)
  claim is_round_trip(gaps, result)
  claim result[result.size - 1].place == shortest_length(gaps)
  claim never panics
  claim terminates

  costs = find_costs(gaps)
  home = gaps.size - 1
  var here = Visit { stop: home, place: 0 }, left = all_before(home)
  var trip: List<Visit> = [here]
  loop {
    decreases left
    invariant is_path(gaps, trip) and trip[trip.size - 1] == here and left < costs.size
    invariant here.place + costs[left][here.stop] == costs[all_before(home)][home]
    invariant every stop in 0..home {
      has(left, stop) or any visit in trip { visit.stop == stop }
    }

    (next, _) = best_move(gaps, costs, left, here.stop)
    here = Visit { stop: next, place: here.place + gaps[here.stop][next] }
    trip.push(here)
    if next == home { return trip }
    left = without(left, next)
  }
}

// Whether the stops can stand at these places on a ring of this length, with home at 0, so that
// none is nearer to a later one than its gap allows.
pub spec fn leaves_room(gaps: Gaps, places: [Int], length: Int) -> Bool {
  require is_square(gaps)

  home = gaps.size - 1
  places.size == gaps.size and places[home] == 0 and every from in 0..gaps.size {
    places[from] >= 0 and places[from] + gaps[from][home] <= length and every to in 0..home {
      if to != from and places[from] <= places[to] { places[from] + gaps[from][to] <= places[to] }
    }
  }
}

pub proof fn no_ring_is_shorter(gaps: Gaps, places: [Int], length: Int) {
  require is_square(gaps) and leaves_room(gaps, places, length)
  claim shortest_length(gaps) <= length

  home = gaps.size - 1
  cost_fits(gaps, find_costs(gaps), places, length, all_before(home), home)
}
