// The two ways in which tunes share notes. One can lie inside another, or its beginning can be the
// other's ending.
import ./notes { Note, Tune }

// Whether the first `count` notes of `part` are those of `whole` from `at` on.
pub fn agrees(part: [Note], count: Size, whole: [Note], at: Size) -> Bool {
  claim result
    == (count <= part.size
      and at + count <= whole.size
      and every i in 0..count { part[i] == whole[at + i] })

  if count > part.size or at + count > whole.size { return false }
  for i in 0..count {
    if part[i] != whole[at + i] { return false }
  }

  true
}

// Where `part` first comes in `whole`.
pub fn find_inside(part: [Note], whole: [Note]) -> Size? {
  claim if result is some(at) { agrees(part, part.size, whole, at) }
  claim if result is none {
    every at in 0..=whole.size { not agrees(part, part.size, whole, at) }
  }

  for at in 0..=whole.size - part.size {
    if agrees(part, part.size, whole, at) { return at }
  }

  none
}

pub fn is_inside(part: [Note], whole: [Note]) -> Bool {
  claim result == any at in 0..=whole.size - part.size {
    every i, note in part { whole[at + i] == note }
  }

  find_inside(part, whole) is not none
}

// Whether `next` can start `steps` after `first` does, and carry on from the rest of it.
pub fn can_follow(first: [Note], next: [Note], steps: Size) -> Bool {
  steps <= first.size and agrees(next, first.size - steps, first, steps)
}

// The fewest steps from the start of `first` to a later start of `next`.
pub fn gap(first: Tune, next: Tune) -> u8 {
  claim can_follow(first, next, result) and (result > 0 or first.is_empty())
  claim every steps in 1..result { not can_follow(first, next, steps) }

  for steps in 1..first.size {
    if can_follow(first, next, steps) { return u8(steps) }
  }

  u8(first.size)
}

// Every number of steps after the start of `first` at which `next` can start, with no blank
// between.
pub fn spacings(first: Tune, next: Tune) -> List<Size> {
  claim every steps in result { steps > 0 and can_follow(first, next, steps) }
  claim every steps in 1..=first.size {
    if can_follow(first, next, steps) { result.has(steps) }
  }

  var found = List<Size>()
  for steps in 1..=first.size {
    if can_follow(first, next, steps) { found.push(steps) }
  }

  found
}

// Whether every tune with notes is inside a host, and the hosts are tunes that aren't inside each
// other.
pub spec fn are_hosts(hosts: [Tune], tunes: [Tune]) -> Bool {
  hosts.size <= tunes.size
    and every host in hosts { not host.is_empty() and tunes.has(host) }
    and every tune in tunes {
      tune.is_empty() or any host in hosts { is_inside(tune, host) }
    }
    and every i, part in hosts {
      every j, whole in hosts { i == j or not is_inside(part, whole) }
    }
}

// The tunes that need room of their own, longest first. Every other tune is empty, or is inside
// one of these.
pub fn hosts_among(tunes: [Tune]) -> List<Tune> {
  claim are_hosts(result, tunes)

  longest_first = tunes.sorted_by(tune => -tune.size)
  var hosts = List<Tune>()
  for done, tune in longest_first {
    invariant are_hosts(hosts, longest_first[..done])

    prove agrees(tune, tune.size, tune, 0)

    if not tune.is_empty() and not hosts.any(host => is_inside(tune, host)) { hosts.push(tune) }
  }

  hosts
}
