part of barrel

// Pins tunes on a barrel of exactly this size, with any steps that they don't need blank at the
// end.
pub fn Barrel.with_size(tunes: Tunes, size: Size) -> Barrel? {
  smallest = Barrel(tunes)
  if size < smallest.size() { return none }
  longer = Barrel { pins: padded(smallest.pins, size), starts: smallest.starts }
  if longer.reproduces(tunes) { return longer }

  // The blanks broke a tune that crosses the seam. None does on a trip that begins and ends at an
  // empty tune, since nothing overlaps that.
  hosts = hosts_among(tunes)
  stops: List<Tune> = hosts + [[]]
  line = route.shortest_trip(gaps_between(stops))
  if line[line.size - 1].place <= size {
    return marked(padded(pins_along(line, stops), size), tunes, line, stops)
  }

  // There's no step to spare for a blank, so the tunes have to reach exactly round, by overlapping
  // less than they might.
  ring = try route.trip_of_length(gaps_between(hosts), spacings_between(hosts), size)
  marked(pins_along(ring, hosts), tunes, ring, hosts)
}

fn spacings_between(hosts: [Tune]) -> Spacings {
  hosts.map(first => hosts.map(next => overlap.spacings(first, next)))
}

pub fn Barrel.only_adds_blanks_to(self, smaller: Barrel) -> Bool {
  @starts == smaller.starts and @size() >= smaller.size() and @pins == padded(smaller.pins, @size())
}

fn padded(pins: [Note], size: Size) -> List<Note> {
  require pins.size <= size

  pins + List.filled(size - pins.size, Note.rest)
}

fn Barrel.reproduces(self, tunes: [Tune]) -> Bool {
  for i, tune in tunes {
    if @read(@starts[i], tune.size) != tune { return false }
  }

  true
}
