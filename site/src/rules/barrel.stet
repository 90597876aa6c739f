// Pins tunes on a barrel that plays them all: the smallest, or in sized.stet one of an exact size.
part sized
part proofs/barrel
part proofs/sized
part proofs/smallest

import ./notes { Note, Tune }
import ./overlap { are_hosts, find_inside, gap, hosts_among, is_inside }
import ./route { Gaps, Spacings, Visit }

// A trip may need one stop for the seam.
pub const max_tunes = route.max_stops - 1

pub type Tunes = List<Tune> where it.size <= max_tunes

// Whether these pins, read from `start` and on round the seam, are exactly the tune.
pub spec fn plays(pins: [Note], start: Int, tune: [Note]) -> Bool {
  start >= 0
    and every i in 0..tune.size { pins.size > 0 and pins[(start + i) % pins.size] == tune[i] }
}

// `pins` has what's at each step, from the seam round to the seam. `starts` has each tune's start
// mark, which is 0 for a tune that has no notes.
pub type Barrel { pub readonly pins: List<Note>, pub readonly starts: List<Size> }
  claim every start in @starts { start == 0 or start < @pins.size }

// Whether reading from each tune's start mark reproduces it exactly.
pub spec fn plays_all(barrel: Barrel, tunes: [Tune]) -> Bool {
  barrel.starts.size == tunes.size
    and every i, tune in tunes { plays(barrel.pins, barrel.starts[i], tune) }
}

pub fn Barrel.new(tunes: Tunes) -> Barrel {
  claim plays_all(result, tunes)
  claim result.pins.size == steps_needed(tunes)
  claim never panics
  claim terminates

  hosts = hosts_among(tunes)
  if hosts.is_empty() { return Barrel { pins: [], starts: tunes.map(_ => 0) } }

  trip = route.shortest_trip(gaps_between(hosts))
  pins = pins_along(trip, hosts)
  proof hosts_play(pins, trip, hosts)
  marked(pins, tunes, trip, hosts)
}

// Gives each tune its start mark, on pins that play the hosts where the trip has them.
fn marked(take pins: List<Note>, tunes: Tunes, trip: [Visit], hosts: [Tune]) -> Barrel {
  proved require every visit in trip {
    visit.stop < hosts.size
      and visit.place <= pins.size
      and plays(pins, visit.place, hosts[visit.stop])
  }

  proved require every stop in 0..hosts.size {
    any visit in trip { visit.stop == stop }
  }

  proved require every tune in tunes {
    tune.is_empty() or any host in hosts { is_inside(tune, host) }
  }

  claim result.pins == old pins and plays_all(result, tunes)

  var starts = List<Size>()
  for tune in tunes { starts.push(start_of(tune, pins, trip, hosts)) }

  Barrel { pins, starts }
}

// The size of the tunes' barrel, without the work of pinning it.
pub fn steps_needed(tunes: Tunes) -> Size {
  claim never panics
  claim terminates

  hosts = hosts_among(tunes)
  if hosts.is_empty() { 0 } else { route.shortest_length(gaps_between(hosts)) }
}

// Whether each of the tunes can be read from somewhere on these pins.
pub spec fn carries(pins: [Note], tunes: [Tune]) -> Bool {
  every tune in tunes {
    tune.is_empty() or any start in 0..pins.size { plays(pins, start, tune) }
  }
}

// However else the tunes might be pinned, it takes at least as many steps.
pub proof fn no_barrel_is_smaller(tunes: Tunes, pins: [Note]) {
  require carries(pins, tunes)
  claim steps_needed(tunes) <= pins.size

  hosts = hosts_among(tunes)
  if not hosts.is_empty() { hosts_need_room(hosts, gaps_between(hosts), pins) }
}

// A tune that's inside another takes no extra room, wherever it's listed.
pub proof fn contained_tune_is_free(tunes: Tunes, more: Tunes, part: Tune, at: Size) {
  require at <= tunes.size and more == tunes[..at] + [part] + tunes[at..]
  require any whole in tunes { is_inside(part, whole) }
  require Barrel(tunes) returns _ and Barrel(more) returns _
  claim Barrel(more).size() == Barrel(tunes).size()

  // Each list's barrel would do for the other, and both are the smallest.
  parts_need_no_more(more, tunes)
  parts_need_no_more(tunes, more)
}

fn gaps_between(hosts: [Tune]) -> Gaps {
  claim are_gaps(result, hosts)

  hosts.map(first => hosts.map(next => gap(first, next)))
}

// Each host is pinned only as far as the start of the next one, which supplies the rest of it.
fn pins_along(trip: [Visit], hosts: [Tune]) -> List<Note> {
  proved require is_chain(trip, hosts)
  claim is_pinned(result, trip, hosts, trip.size - 1)

  var pins = List<Note>()
  for i in 0..trip.size - 1 {
    pins.extend(hosts[trip[i].stop][..trip[i + 1].place - trip[i].place])
  }

  pins
}

fn start_of(tune: Tune, pins: [Note], trip: [Visit], hosts: [Tune]) -> Size {
  proved require every visit in trip {
    visit.stop < hosts.size
      and visit.place <= pins.size
      and plays(pins, visit.place, hosts[visit.stop])
  }

  proved require tune.is_empty() or any visit in trip { is_inside(tune, hosts[visit.stop]) }
  claim plays(pins, result, tune) and (result == 0 or result < pins.size)
  claim never panics

  if tune.is_empty() { return 0 }
  for visit in trip {
    offset = find_inside(tune, hosts[visit.stop]) else continue
    return (visit.place + offset) % pins.size
  }

  panic("every tune is inside a host")
}

// How many steps there are round the barrel.
pub fn Barrel.size(self) -> Size { @pins.size }

// What passes the hammers as the barrel turns `count` steps from `start`, which may take it over
// the seam more than once.
pub fn Barrel.read(self, start: Size, count: Size) -> List<Note> {
  require count == 0 or @size() > 0
  claim result.size == count and plays(@pins, start, result)

  List.filled_by(count, i => @pins[(start + i) % @pins.size])
}
