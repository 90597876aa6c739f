// Works out who shares what on a barrel, for the pictures and the words that explain it.
import ./barrel { Barrel }
import ./notes { Tune }
import ./overlap { is_inside }

// A tune's run of steps, and the ring that it's drawn in. No two arcs in a lane have a step in
// common.
pub data Arc { key index: Size, start: Size, length: Size, lane: Size }

pub type Place = nowhere | inside(host: Size) | pinned(shared_notes: Size)

// The step that each of a tune's notes is read from.
pub fn steps_of(barrel: Barrel, tunes: [Tune], index: Size) -> List<Size> {
  List.filled_by(tunes[index].size, i => (barrel.starts[index] + i) % barrel.size())
}

// How many of the tunes read each step.
pub fn readers(barrel: Barrel, tunes: [Tune]) -> List<Size> {
  var counts = List.filled(barrel.size(), Size(0))
  for index in 0..tunes.size {
    for step in Set.of(steps_of(barrel, tunes, index)) { counts[step] += 1 }
  }

  counts
}

// For each of a tune's notes, the other tunes that read the same step.
pub fn sharers(barrel: Barrel, tunes: [Tune], index: Size) -> List<List<Size>> {
  steps_of(barrel, tunes, index).map(
    step => indexes_of(tunes)
      .filter(other => other != index and steps_of(barrel, tunes, other).has(step))
  )
}

fn indexes_of(tunes: [Tune]) -> List<Size> { List.filled_by(tunes.size, index => Size(index)) }

pub fn place(barrel: Barrel, tunes: [Tune], index: Size) -> Place {
  tune = tunes[index]
  if tune.is_empty() { return :nowhere }

  // Of the tunes that contain it, this names one whose steps it really uses. Of two that are the
  // same, the later is said to be inside the earlier.
  shared_with = sharers(barrel, tunes, index)
  for other, whole in tunes {
    if not shared_with.all(others => others.has(other)) { continue }
    if is_inside(tune, whole) and (whole.size > tune.size or other < index) {
      return :inside(other)
    }
  }

  :pinned(shared_with.count(others => not others.is_empty()))
}

// An arc for each tune that has notes, in the order of their start marks.
pub fn arcs(barrel: Barrel, tunes: [Tune]) -> List<Arc> {
  indexes = indexes_of(tunes).filter(i => not tunes[i].is_empty())
  var placed = List<Arc>(), lanes = List<List<Size>>()
  for index in indexes.sorted_by(i => (barrel.starts[i], -tunes[i].size)) {
    steps = steps_of(barrel, tunes, index)
    lane = lanes.find_where(taken => not steps.any(step => taken.has(step))) else lanes.size
    if lane == lanes.size { lanes.push([]) }
    lanes[lane].extend(steps)
    placed.push(Arc { index, start: barrel.starts[index], length: steps.size, lane })
  }

  placed
}
