part of barrel

// Any barrel that carries the hosts puts them at places that leave room for their gaps. The route's
// own proof then says that it's no shorter than the best trip.

// Where two hosts are both played, the notes that they share agree, so the gap can't be more.
proof fn gap_fits(pins: [Note], first: Tune, next: Tune, from: Int, to: Int) {
  require plays(pins, from, first) and plays(pins, to, next) and from <= to
  require (first == next and from < to) or not (is_inside(first, next) or is_inside(next, first))
  claim from + gap(first, next) <= to

  steps = to - from
  if steps < first.size {
    // The next host isn't inside the first, so it runs on past its end.
    prove not overlap.agrees(next, next.size, first, steps)
  }
}

proof fn plays_a_turn_later(pins: [Note], start: Int, tune: [Note]) {
  require plays(pins, start, tune)
  claim plays(pins, start + pins.size, tune)
}

// How far the barrel turns from `base` until the tune starts, if that's under `limit`.
spec fn steps_to(pins: [Note], base: Int, tune: [Note], limit: Int) -> Int {
  require limit >= 0
  claim 0 <= result <= limit and (result == limit or plays(pins, base + result, tune))
  claim every start in base..base + result { not plays(pins, start, tune) }

  if limit == 0 { return 0 }
  before = steps_to(pins, base, tune, limit - 1)
  if plays(pins, base + before, tune) { before } else { limit }
}

proof fn hosts_need_room(hosts: [Tune], gaps: Gaps, pins: [Note]) {
  require route.is_square(gaps) and are_gaps(gaps, hosts) and carries(pins, hosts)
  require every host in hosts { not host.is_empty() }
  require every i, part in hosts {
    every j, whole in hosts { i == j or not is_inside(part, whole) }
  }

  claim route.shortest_length(gaps) <= pins.size

  home = hosts.size - 1
  base = steps_to(pins, 0, hosts[home], pins.size)
  plays_a_turn_later(pins, base, hosts[home])

  // Each host's place is counted from where home starts.
  places = hosts.map(host => steps_to(pins, base, host, pins.size))
  prove every i, host in hosts {
    places[i] < pins.size and plays(pins, base + places[i], host)
  }

  prove every from in 0..hosts.size {
    every to in 0..home {
      if to != from and places[from] <= places[to] { places[from] + gaps[from][to] <= places[to] }
    }
  } by {
    gap_fits(pins, hosts[from], hosts[to], base + places[from], base + places[to])
  }

  route.no_ring_is_shorter(gaps, places, pins.size)
}

// A barrel for the whole tunes carries their parts too, so the parts' own barrel is no larger.
proof fn parts_need_no_more(parts: Tunes, wholes: Tunes) {
  require every part in parts {
    any whole in wholes { is_inside(part, whole) }
  }

  require Barrel(wholes) returns _
  claim steps_needed(parts) <= steps_needed(wholes)

  barrel = Barrel(wholes)
  prove every part in parts {
    if not part.is_empty() {
      any start in 0..barrel.pins.size { plays(barrel.pins, start, part) }
    }
  } by {
    if wholes.find_where(whole => is_inside(part, whole)) is some(i) {
      if find_inside(part, wholes[i]) is some(offset) {
        part_plays(barrel.pins, barrel.starts[i], wholes[i], part, offset)
      }
    }
  }

  no_barrel_is_smaller(parts, barrel.pins)
}
