part of barrel

spec fn are_gaps(gaps: Gaps, hosts: [Tune]) -> Bool {
  gaps.size == hosts.size and every from, row in gaps {
    row.size == hosts.size and every to, steps in row { steps == gap(hosts[from], hosts[to]) }
  }
}

// Whether each host on the trip runs into the next, and the last is the first again.
spec fn is_chain(trip: [Visit], hosts: [Tune]) -> Bool {
  trip.size >= 2
    and trip[0].place == 0
    and trip[0].stop == trip[trip.size - 1].stop
    and every visit in trip { visit.stop < hosts.size }
    and every i in 0..trip.size - 1 {
      steps = trip[i + 1].place - trip[i].place
      (steps > 0 or (steps == 0 and hosts[trip[i].stop].is_empty()))
        and overlap.can_follow(hosts[trip[i].stop], hosts[trip[i + 1].stop], steps)
    }
}

// Whether the pins are the beginnings of the first `count` hosts on the trip.
spec fn is_pinned(pins: [Note], trip: [Visit], hosts: [Tune], count: Int) -> Bool {
  require is_chain(trip, hosts) and 0 <= count < trip.size

  pins.size == trip[count].place and every i in 0..count {
    trip[i + 1].place <= pins.size and every step in trip[i].place..trip[i + 1].place {
      pins[step] == hosts[trip[i].stop][step - trip[i].place]
    }
  }
}

// A note is either pinned for its own host, or is an earlier note of the next one.
proof fn note_plays(pins: [Note], trip: [Visit], hosts: [Tune], i: Int, at: Int) {
  require is_chain(trip, hosts) and is_pinned(pins, trip, hosts, trip.size - 1)
  require 0 <= i < trip.size and 0 <= at < hosts[trip[i].stop].size and pins.size > 0
  decreases (at, i)
  claim pins[(trip[i].place + at) % pins.size] == hosts[trip[i].stop][at]

  if i == trip.size - 1 {
    note_plays(pins, trip, hosts, 0, at)
  } else if trip[i].place + at >= trip[i + 1].place {
    note_plays(pins, trip, hosts, i + 1, trip[i].place + at - trip[i + 1].place)
  }
}

proof fn hosts_play(pins: [Note], trip: [Visit], hosts: [Tune]) {
  require is_chain(trip, hosts) and is_pinned(pins, trip, hosts, trip.size - 1)
  claim every visit in trip {
    visit.place <= pins.size and plays(pins, visit.place, hosts[visit.stop])
  }

  prove every i, visit in trip { plays(pins, visit.place, hosts[visit.stop]) } by {
    prove every at, note in hosts[visit.stop] { pins[(visit.place + at) % pins.size] == note } by {
      note_plays(pins, trip, hosts, i, at)
    }
  }
}

proof fn part_plays(pins: [Note], start: Int, whole: [Note], part: [Note], offset: Size) {
  require plays(pins, start, whole) and overlap.agrees(part, part.size, whole, offset)
  require not part.is_empty()
  claim pins.size > 0 and plays(pins, (start + offset) % pins.size, part)
}
