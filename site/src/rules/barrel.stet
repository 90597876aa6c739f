// Pins tunes on the smallest barrel that can play them all.
import ./notes { Note, Tune }
import ./overlap { find_inside, gap, hosts_among }
import ./route { Visit }

pub const max_tunes = route.max_stops

pub type Tunes = List<Tune> where it.size <= max_tunes

// `pins` has what's at each step, from the seam round to the seam. `starts` has each tune's start
// mark, which is 0 for a tune that has no notes.
pub type Barrel { pub readonly pins: List<Note>, pub readonly starts: List<Size> }

pub fn Barrel.new(tunes: Tunes) -> Barrel {
  hosts = hosts_among(tunes)
  if hosts.is_empty() { return Barrel { pins: [], starts: tunes.map(_ => 0) } }

  trip = route.shortest_trip(hosts.map(first => hosts.map(next => gap(first, next))))
  pins = pins_along(trip, hosts)
  starts: List<Size> = tunes.map(tune => place_of(tune, trip, hosts) % pins.size)
  Barrel { pins, starts }
}

// Each host is pinned only as far as the start of the next one, which supplies the rest of it.
fn pins_along(trip: [Visit], hosts: [Tune]) -> List<Note> {
  var pins = List<Note>()
  for i in 1..trip.size {
    pins.extend(hosts[trip[i - 1].stop][..trip[i].place - trip[i - 1].place])
  }

  pins
}

fn place_of(tune: Tune, trip: [Visit], hosts: [Tune]) -> Size {
  for visit in trip {
    if find_inside(tune, hosts[visit.stop]) is some(offset) { return visit.place + offset }
  }

  panic("every tune is inside a host")
}

// How many steps there are round the barrel.
pub fn Barrel.size(self) -> Size { @pins.size }

// What passes the hammers as the barrel turns `count` steps from `start`, which may take it over
// the seam more than once.
pub fn Barrel.read(self, start: Size, count: Size) -> List<Note> {
  require count == 0 or @size() > 0

  List.filled_by(count, i => @pins[(start + i) % @pins.size])
}
