part of barrel

spec fn are_spacings(spacings: Spacings, hosts: [Tune]) -> Bool {
  spacings.size == hosts.size and every from, row in spacings {
    row.size == hosts.size and every to, choices in row {
      every steps in choices {
        steps > 0 and overlap.can_follow(hosts[from], hosts[to], steps)
      }
        and every steps in 1..=hosts[from].size {
          if overlap.can_follow(hosts[from], hosts[to], steps) { choices.has(steps) }
        }
    }
  }
}

// Whether no host is empty, or inside another.
spec fn are_distinct(hosts: [Tune]) -> Bool {
  every i, part in hosts {
    not part.is_empty() and every j, whole in hosts { i == j or not is_inside(part, whole) }
  }
}

// Whether these are the gaps between the hosts and an empty tune, which comes last.
spec fn are_open_gaps(gaps: Gaps, hosts: [Tune]) -> Bool {
  route.is_square(gaps)
    and gaps.size == hosts.size + 1
    and every steps in gaps[hosts.size] { steps == 0 }
    and every from, first in hosts {
      gaps[from][hosts.size] == first.size
        and every to, next in hosts { gaps[from][to] == gap(first, next) }
    }
}

// Each host on a chain ends no later than the next does, and so no later than the last.
proof fn ends_in_order(trip: [Visit], hosts: [Tune], i: Int) {
  require is_chain(trip, hosts) and 0 <= i < trip.size and hosts[trip[0].stop].is_empty()
  decreases trip.size - i
  claim trip[i].place + hosts[trip[i].stop].size <= trip[trip.size - 1].place

  if i < trip.size - 1 { ends_in_order(trip, hosts, i + 1) }
}

proof fn blanks_break_nothing(pins: [Note], trip: [Visit], hosts: [Tune], longer: [Note]) {
  require is_chain(trip, hosts) and is_pinned(pins, trip, hosts, trip.size - 1)
  require hosts[trip[0].stop].is_empty()
  require pins.size <= longer.size and every step, note in pins { longer[step] == note }
  claim every visit in trip {
    visit.place <= longer.size and plays(longer, visit.place, hosts[visit.stop])
  }

  hosts_play(pins, trip, hosts)
  prove every i, visit in trip { visit.place + hosts[visit.stop].size <= pins.size } by {
    ends_in_order(trip, hosts, i)
  }
}

// No barrel that carries the tunes is smaller than theirs, and nor is any line that has them all.
proof fn nothing_is_smaller(tunes: Tunes) {
  claim every pins: List<Note> {
    if carries(pins, tunes) or every tune in tunes { is_inside(tune, pins) } {
      steps_needed(tunes) <= pins.size
    }
  }

  prove every pins: List<Note> {
    if carries(pins, tunes) or every tune in tunes { is_inside(tune, pins) } {
      steps_needed(tunes) <= pins.size
    }
  } by {
    no_barrel_is_smaller(tunes, pins)
  }
}

// Hosts that all lie within one turn from `base` take at least the shortest trip from the seam.
proof fn turn_is_long_enough(pins: [Note], hosts: [Tune], gaps: Gaps, base: Int, places: [Int]) {
  require are_distinct(hosts) and are_open_gaps(gaps, hosts) and places.size == hosts.size + 1
  require places[hosts.size] == 0 and every i, host in hosts {
    0 <= places[i] <= pins.size - host.size and plays(pins, base + places[i], host)
  }

  claim route.shortest_length(gaps) <= pins.size

  prove every from in 0..hosts.size {
    every to in 0..hosts.size {
      if to != from and places[from] <= places[to] { places[from] + gaps[from][to] <= places[to] }
    }
  } by {
    gap_fits(pins, hosts[from], hosts[to], base + places[from], base + places[to])
  }

  route.no_ring_is_shorter(gaps, places, pins.size)
}

proof fn line_is_long_enough(line: [Note], hosts: [Tune], gaps: Gaps) {
  require are_distinct(hosts) and are_open_gaps(gaps, hosts)
  require every host in hosts { is_inside(host, line) }
  claim route.shortest_length(gaps) <= line.size

  places = hosts.map(host => Int(find_inside(host, line) else 0)) + [0]

  turn_is_long_enough(line, hosts, gaps, 0, places)
}

// The steps that the hosts take when none crosses the seam.
spec fn line_length(hosts: [Tune]) -> Int {
  require hosts.size <= max_tunes

  route.shortest_length(gaps_between(hosts + [[]]))
}

proof fn no_line_is_shorter(tunes: Tunes, hosts: [Tune]) {
  require are_hosts(hosts, tunes)
  claim every line: List<Note> {
    if every tune in tunes { is_inside(tune, line) } { line_length(hosts) <= line.size }
  }

  prove every line: List<Note> {
    if every tune in tunes { is_inside(tune, line) } { line_length(hosts) <= line.size }
  } by {
    line_is_long_enough(line, hosts, gaps_between(hosts + [[]]))
  }
}

// Where two hosts are both played, the one that starts later ends later, and carries on from the
// other if it starts by its end.
proof fn follows(pins: [Note], first: Tune, next: Tune, from: Int, to: Int) {
  require plays(pins, from, first) and plays(pins, to, next) and from <= to
  require (first == next and from < to) or not (is_inside(first, next) or is_inside(next, first))
  require not next.is_empty()
  claim from < to and from + first.size < to + next.size
  claim if to - from <= first.size { overlap.can_follow(first, next, to - from) }
}

// Whether each host is played at its place, which is less than a turn from `base`.
spec fn are_placed(pins: [Note], hosts: [Tune], base: Int, places: [Int]) -> Bool {
  places.size == hosts.size and every i, host in hosts {
    0 <= places[i] < pins.size and plays(pins, base + places[i], host)
  }
}

// If no host started by the end of this one, the barrel could be cut there and laid in a line.
proof fn cut_after(pins: [Note], hosts: [Tune], gaps: Gaps, base: Int, places: [Int], last: Int) {
  require are_distinct(hosts)
    and are_open_gaps(gaps, hosts)
    and are_placed(pins, hosts, base, places)
  require 0 <= last < hosts.size and places[last] + hosts[last].size <= pins.size
  require route.is_next_after(places, last, places[last] + hosts[last].size)
  claim route.shortest_length(gaps) <= pins.size

  cut = places[last] + hosts[last].size
  moved =
    places.map(place => if place >= cut { place - cut } else { place + pins.size - cut }) + [0]
  prove every i, host in hosts {
    0 <= moved[i] <= pins.size - host.size and plays(pins, base + cut + moved[i], host)
  } by {
    // A host that ran on over the cut would have this one inside it.
    if places[i] >= cut {
      follows(pins, host, hosts[last], base + places[i], base + places[last] + pins.size)
    }
  }

  turn_is_long_enough(pins, hosts, gaps, base + cut, moved)
}

// On a barrel that's too small to lay the hosts in a line, each one runs into the next.
proof fn hosts_reach_round(pins: [Note], hosts: [Tune], gaps: Gaps, spacings: Spacings) {
  require are_distinct(hosts) and are_open_gaps(gaps, hosts) and are_spacings(spacings, hosts)
  require not hosts.is_empty() and carries(pins, hosts) and pins.size < route.shortest_length(gaps)
  claim route.has_trip_of(spacings, pins.size)

  home = hosts.size - 1
  base = steps_to(pins, 0, hosts[home], pins.size)
  plays_a_turn_later(pins, base, hosts[home])
  places = hosts.map(host => steps_to(pins, base, host, pins.size))
  prove are_placed(pins, hosts, base, places) and places[home] == 0
  prove every from in 0..hosts.size {
    every to in 0..hosts.size { to == from or places[to] != places[from] }
  } by {
    if to != from and places[from] <= places[to] {
      follows(pins, hosts[from], hosts[to], base + places[from], base + places[to])
    }
  }

  prove every from in 0..hosts.size {
    every to in 0..hosts.size {
      arrival = if to == home { pins.size } else { places[to] }
      if route.is_next_after(places, from, arrival) {
        any steps in spacings[from][to] { places[from] + steps == arrival }
      }
    }
  } by {
    arrival = if to == home { pins.size } else { places[to] }
    if arrival - places[from] > hosts[from].size {
      cut_after(pins, hosts, gaps, base, places, from)
    }

    follows(pins, hosts[from], hosts[to], base + places[from], base + arrival)
  }

  route.ring_is_a_trip(spacings, places, pins.size)
}

proof fn any_pinning_is_a_trip(tunes: Tunes, hosts: [Tune], spacings: Spacings, size: Size) {
  require are_hosts(hosts, tunes) and not hosts.is_empty() and are_spacings(spacings, hosts)
  require size < line_length(hosts)
  claim every pins: List<Note> {
    if pins.size == size and carries(pins, tunes) { route.has_trip_of(spacings, size) }
  }

  prove every pins: List<Note> {
    if pins.size == size and carries(pins, tunes) { route.has_trip_of(spacings, size) }
  } by {
    hosts_reach_round(pins, hosts, gaps_between(hosts + [[]]), spacings)
  }
}
