part of route

// Each row has a cost for every stop, and none is large enough to overflow.
spec fn has_rows(gaps: Gaps, costs: Costs) -> Bool {
  every left, row in costs {
    row.size == gaps.size and every cost in row { cost <= 256 * (left + 1) }
  }
}

// Whether `next` is a stop that's left, or home if none is, and going there has this cost.
spec fn is_move(gaps: Gaps, costs: Costs, left: Stops, from: Size, next: Size, cost: Int) -> Bool {
  require is_square(gaps) and from < gaps.size and has_rows(gaps, costs) and left <= costs.size

  home = gaps.size - 1
  if next == home {
    cost == gaps[from][home] and every stop in 0..home { not has(left, stop) }
  } else {
    next < home and has(left, next) and cost == gaps[from][next] + costs[without(left, next)][next]
  }
}

// Whether no stop that's left is a cheaper way to go.
spec fn is_least(gaps: Gaps, costs: Costs, left: Stops, from: Size, cost: Int) -> Bool {
  require is_square(gaps) and from < gaps.size and has_rows(gaps, costs) and left <= costs.size

  every next in 0..gaps.size - 1 {
    if has(left, next) { cost <= gaps[from][next] + costs[without(left, next)][next] }
  }
}

spec fn are_best(gaps: Gaps, costs: Costs) -> Bool {
  require is_square(gaps) and has_rows(gaps, costs)

  every left: Stops {
    if left < costs.size {
      every from in 0..gaps.size {
        is_least(gaps, costs, left, from, costs[left][from])
          and any next in 0..gaps.size { is_move(gaps, costs, left, from, next, costs[left][from]) }
      }
    }
  }
}

// Which of the stops that are left, among the first `count`, has the earliest place.
spec fn earliest(places: [Int], left: Stops, count: Size) -> Size? {
  require count <= places.size and count < max_stops
  claim if result is some(stop) { stop < count and has(left, stop) }
  claim every other in 0..count {
    if has(left, other) { result is some(stop) and places[stop] <= places[other] }
  }

  if count == 0 { return none }
  last: Size = count - 1
  before = earliest(places, left, last)
  if not has(left, last) { return before }
  if before is some(stop) and places[stop] <= places[last] { stop } else { last }
}

// Going round the ring in the order of the places is one way home, so the best way is no longer.
proof fn cost_fits(gaps: Gaps, costs: Costs, places: [Int], length: Int, left: Stops, from: Size) {
  require is_square(gaps) and has_rows(gaps, costs) and are_best(gaps, costs)
  require leaves_room(gaps, places, length) and left < costs.size and from < gaps.size
  require every stop in 0..gaps.size - 1 {
    if has(left, stop) { stop != from and places[from] <= places[stop] }
  }

  decreases left
  claim places[from] + costs[left][from] <= length

  if earliest(places, left, gaps.size - 1) is some(next) {
    cost_fits(gaps, costs, places, length, without(left, next), next)
  }
}
