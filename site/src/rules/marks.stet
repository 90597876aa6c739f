// Stacks the timeline's once-a-day marks, so that none hides another.
import ./day { Cue, dawn, is_cue }
import ./score { Chime, minutes_a_day }

// A mark covers at most this much of the timeline, and nearly that on a small phone.
pub const mark_minutes = 120

fn since_dawn(chime: Chime) -> Int { (chime.time + minutes_a_day - dawn) % minutes_a_day }

fn could_touch(one: Chime, other: Chime) -> Bool {
  one.repeat == :daily
    and other.repeat == :daily
    and (since_dawn(one) - since_dawn(other)).abs() < mark_minutes
}

spec fn is_daily_cue(cue: Cue, chimes: [Chime]) -> Bool {
  is_cue(cue, chimes) and chimes[cue.index].repeat == :daily
}

// The row of each chime's mark, counting up from the slider. Each takes the lowest that's free. A
// chime with no notes is given its row already, so that its first note doesn't shift the page.
pub fn rows(chimes: [Chime]) -> List<Size> {
  claim result.size == chimes.size

  // Marks that share a row ring far enough apart.
  claim every one: Cue {
    every other: Cue {
      if is_daily_cue(one, chimes)
          and is_daily_cue(other, chimes)
          and one.index < other.index
          and result[one.index] == result[other.index] {
        max(one.minute - other.minute, other.minute - one.minute) >= mark_minutes
      }
    }
  }

  var found = List<Size>()
  for chime in chimes {
    var taken = List<Size>()
    for earlier, row in found {
      invariant every i in 0..earlier {
        if could_touch(chimes[i], chime) { taken.has(found[i]) }
      }

      if could_touch(chimes[earlier], chime) { taken.push(row) }
    }

    var lowest: Size = 0
    while taken.has(lowest) { lowest += 1 }
    found.push(lowest)
  }

  found
}
