part of barrel

// Pins tunes on a barrel of exactly this size, with any steps that they don't need blank at the
// end.
pub fn Barrel.with_size(tunes: Tunes, size: Size) -> Barrel? {
  claim if result is some(barrel) { barrel.pins.size == size and plays_all(barrel, tunes) }

  // It's refused only if no barrel of this size could play the tunes, however it was pinned.
  claim if result is none {
    every pins: List<Note> { pins.size != size or not carries(pins, tunes) }
  }

  // If the tunes can be written along some line of notes, every step beyond its length is blank.
  claim if result is some(barrel) {
    every line: List<Note> {
      if every tune in tunes { is_inside(tune, line) } {
        every step in line.size..size { barrel.pins[step] == :rest }
      }
    }
  }

  // It only departs from the smallest barrel if blanks at the end of that would break a tune.
  claim if Barrel(tunes) returns least and least.pins.size <= size {
    pins = least.pins + List.filled(size - least.pins.size, Note.rest)
    if every i, tune in tunes { plays(pins, least.starts[i], tune) } {
      result is some(barrel) and barrel.pins == pins and barrel.starts == least.starts
    }
  }

  // The search for a ring goes only one call deeper for each tune.
  claim never panics except ["deep recursion"]
  claim terminates

  smallest = Barrel(tunes)
  prove every pins: List<Note> {
    if carries(pins, tunes) { smallest.size() <= pins.size }
  } by {
    no_barrel_is_smaller(tunes, pins)
  }

  prove every line: List<Note> {
    if every tune in tunes { is_inside(tune, line) } { smallest.size() <= line.size }
  } by {
    line_carries(line, tunes)
  }

  if size < smallest.size() { return none }
  longer = Barrel { pins: padded(smallest.pins, size), starts: smallest.starts }
  if longer.reproduces(tunes) { return longer }

  // The blanks broke a tune that crosses the seam. None does on a trip that begins and ends at an
  // empty tune, since nothing overlaps that.
  hosts = hosts_among(tunes)
  stops: List<Tune> = hosts + [[]]
  open = route.shortest_trip(gaps_between(stops))
  prove every line: List<Note> {
    if every tune in tunes { is_inside(tune, line) } { open[open.size - 1].place <= line.size }
  } by {
    line_is_long_enough(line, hosts, gaps_between(stops))
  }

  if open[open.size - 1].place <= size {
    pins = pins_along(open, stops)
    proof blanks_break_nothing(pins, open, stops, padded(pins, size))
    return marked(padded(pins, size), tunes, open, stops)
  }

  // There's no step to spare for a blank, so the tunes have to reach exactly round, by overlapping
  // less than they might.
  spacings = spacings_between(hosts)
  prove every pins: List<Note> {
    if pins.size == size and carries(pins, tunes) { route.has_trip_of(spacings, size) }
  } by {
    hosts_reach_round(pins, hosts, gaps_between(stops), spacings)
  }

  ring = try route.trip_of_length(gaps_between(hosts), spacings, size)
  pins = pins_along(ring, hosts)
  proof hosts_play(pins, ring, hosts)
  marked(pins, tunes, ring, hosts)
}

pub spec fn plays_all(barrel: Barrel, tunes: [Tune]) -> Bool {
  barrel.starts.size == tunes.size
    and every i, tune in tunes { plays(barrel.pins, barrel.starts[i], tune) }
}

fn spacings_between(hosts: [Tune]) -> Spacings {
  claim are_spacings(result, hosts)

  hosts.map(first => hosts.map(next => overlap.spacings(first, next)))
}

pub fn Barrel.only_adds_blanks_to(self, smaller: Barrel) -> Bool {
  @starts == smaller.starts and @size() >= smaller.size() and @pins == padded(smaller.pins, @size())
}

fn padded(pins: [Note], size: Size) -> List<Note> {
  require pins.size <= size

  pins + List.filled(size - pins.size, Note.rest)
}

fn Barrel.reproduces(self, tunes: [Tune]) -> Bool {
  proved require @starts.size == tunes.size
  claim result == plays_all(self, tunes)

  for i, tune in tunes {
    if @read(@starts[i], tune.size) != tune { return false }
  }

  true
}
