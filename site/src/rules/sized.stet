part of barrel

// Pins tunes on a barrel of exactly this size, with any steps that they don't need blank at the
// end.
pub fn Barrel.with_size(tunes: Tunes, size: Size) -> Barrel? {
  claim if result is some(barrel) { barrel.pins.size == size and plays_all(barrel, tunes) }

  // It's refused only if no barrel of this size could play the tunes, however it was pinned.
  claim if result is none {
    every pins: List<Note> { pins.size != size or not carries(pins, tunes) }
  }

  // If the tunes can be written along some line of notes, every step beyond its length is blank.
  claim if result is some(barrel) { ends_in_blanks(barrel, tunes) }

  // It only departs from the smallest barrel if blanks at the end of that would break a tune.
  claim if Barrel(tunes) returns least and least.pins.size <= size {
    pins = least.pins + List.filled(size - least.pins.size, Note.rest)
    if every i, tune in tunes { plays(pins, least.starts[i], tune) } {
      result is some(barrel) and barrel.pins == pins and barrel.starts == least.starts
    }
  }

  // The search for a ring goes only one call deeper for each tune.
  claim never panics except ["deep recursion"]
  claim terminates

  smallest = Barrel(tunes)
  proof nothing_is_smaller(tunes)
  if size < smallest.size() { return none }
  if smallest.with_blanks(tunes, size) is some(barrel) { return barrel }

  hosts = hosts_among(tunes)
  off_the_seam(tunes, hosts, size) else exactly_round(tunes, hosts, size)
}

pub spec fn ends_in_blanks(barrel: Barrel, tunes: [Tune]) -> Bool {
  every line: List<Note> {
    if every tune in tunes { is_inside(tune, line) } {
      every step in line.size..barrel.pins.size { barrel.pins[step] == :rest }
    }
  }
}

// This barrel with blanks at the end, unless they'd break a tune that crosses the seam.
fn Barrel.with_blanks(self, tunes: Tunes, size: Size) -> Barrel? {
  proved require @starts.size == tunes.size and @size() <= size

  longer = Barrel { pins: padded(@pins, size), starts: @starts }
  if longer.reproduces(tunes) { longer } else { none }
}

// The tunes in their shortest line and then blanks, unless that line is too long.
fn off_the_seam(tunes: Tunes, hosts: [Tune], size: Size) -> Barrel? {
  proved require are_hosts(hosts, tunes)
  claim if result is some(barrel) {
    barrel.pins.size == size and plays_all(barrel, tunes) and ends_in_blanks(barrel, tunes)
  }

  claim if result is none { size < line_length(hosts) }

  // No tune crosses the seam on a trip that begins and ends at an empty tune, since nothing
  // overlaps that.
  stops: List<Tune> = hosts + [[]]
  trip = route.shortest_trip(gaps_between(stops))
  if trip[trip.size - 1].place > size { return none }

  line = pins_along(trip, stops)
  proof no_line_is_shorter(tunes, hosts)
  proof blanks_break_nothing(line, trip, stops, padded(line, size))
  marked(padded(line, size), tunes, trip, stops)
}

// With no step to spare for a blank, the tunes have to reach exactly round, by overlapping less
// than they might.
fn exactly_round(tunes: Tunes, hosts: [Tune], size: Size) -> Barrel? {
  proved require are_hosts(hosts, tunes) and not hosts.is_empty() and size < line_length(hosts)
  claim if result is some(barrel) {
    barrel.pins.size == size and plays_all(barrel, tunes) and ends_in_blanks(barrel, tunes)
  }

  claim if result is none {
    every pins: List<Note> { pins.size != size or not carries(pins, tunes) }
  }

  spacings = spacings_between(hosts)
  proof no_line_is_shorter(tunes, hosts)
  proof any_pinning_is_a_trip(tunes, hosts, spacings, size)
  trip = try route.trip_of_length(gaps_between(hosts), spacings, size)
  pins = pins_along(trip, hosts)
  proof hosts_play(pins, trip, hosts)
  marked(pins, tunes, trip, hosts)
}

fn spacings_between(hosts: [Tune]) -> Spacings {
  claim are_spacings(result, hosts)

  hosts.map(first => hosts.map(next => overlap.spacings(first, next)))
}

pub fn Barrel.only_adds_blanks_to(self, smaller: Barrel) -> Bool {
  @starts == smaller.starts and @size() >= smaller.size() and @pins == padded(smaller.pins, @size())
}

fn padded(pins: [Note], size: Size) -> List<Note> {
  require pins.size <= size

  pins + List.filled(size - pins.size, Note.rest)
}

fn Barrel.reproduces(self, tunes: [Tune]) -> Bool {
  proved require @starts.size == tunes.size
  claim result == plays_all(self, tunes)

  for i, tune in tunes {
    if @read(@starts[i], tune.size) != tune { return false }
  }

  true
}
