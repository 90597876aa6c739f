// When the chimes ring. The clock's day runs from one dawn to the next.
import ./score { Chime, TimeOfDay, minutes_a_day }

pub const dawn = 6 * 60

// Hourly chimes keep quiet outside these hours, so that the castle can sleep.
pub const first_hourly_time = 8 * 60
pub const hourly_curfew = 20 * 60

// Minutes since dawn.
pub type Minute = Int where 0 <= it <= minutes_a_day

// `index` says which chime rings.
pub data Cue { minute: Minute, index: Size }

pub fn time_at(minute: Minute) -> TimeOfDay { (minute + dawn) % minutes_a_day }

fn is_due(chime: Chime, time: TimeOfDay) -> Bool {
  if chime.notes.is_empty() { return false }
  past = chime.repeat.past else return time == chime.time
  time % 60 == past and first_hourly_time <= time < hourly_curfew
}

// The timetable as README.md gives it. It shares nothing with `is_due`, so that each checks the
// other.
pub spec fn rings_at(chime: Chime, minute: Int) -> Bool {
  (hour, past) = ((6 + minute / 60) % 24, minute % 60)
  0 <= minute < 1440 and chime.notes.size > 0 and match chime.repeat {
    :daily => chime.time == hour * 60 + past
    :on_the_hour => 8 <= hour <= 19 and past == 0
    :quarter_past => 8 <= hour <= 19 and past == 15
    :half_past => 8 <= hour <= 19 and past == 30
    :quarter_to => 8 <= hour <= 19 and past == 45
  }
}

pub spec fn is_cue(cue: Cue, chimes: [Chime]) -> Bool {
  cue.index < chimes.size and rings_at(chimes[cue.index], cue.minute)
}

// Whether the cues go by the clock and then by the list, with none repeated.
pub spec fn are_in_order(list: [Cue]) -> Bool {
  every j, later in list {
    every i in 0..j {
      (list[i].minute, list[i].index) < (later.minute, later.index)
    }
  }
}

// Whether the list has, in order, just the cues that come before this chime's turn in this minute.
spec fn are_cues_before(list: [Cue], chimes: [Chime], minute: Int, index: Int) -> Bool {
  are_in_order(list) and every cue: Cue {
    list.has(cue) == (is_cue(cue, chimes) and (cue.minute, cue.index) < (minute, index))
  }
}

// Chimes that are due together ring one after another, in the order that they're listed.
pub fn cues(chimes: [Chime]) -> List<Cue> {
  claim every cue: Cue { result.has(cue) == is_cue(cue, chimes) }
  claim are_in_order(result)

  var found = List<Cue>()
  for minute in 0..minutes_a_day {
    for index, chime in chimes {
      invariant are_cues_before(found, chimes, minute, index)

      if is_due(chime, time_at(minute)) { found.push(Cue { minute, index }) }
    }
  }

  found
}
