// When the chimes ring. The clock's day runs from one dawn to the next.
import ./score { Chime, TimeOfDay, minutes_a_day }

pub const dawn = 6 * 60

// Hourly chimes keep quiet outside these hours, so that the castle can sleep.
pub const first_hourly_time = 8 * 60
pub const hourly_curfew = 20 * 60

// Minutes since dawn.
pub type Minute = Int where 0 <= it <= minutes_a_day

// `index` says which chime rings.
pub data Cue { minute: Minute, index: Size }

pub fn time_at(minute: Minute) -> TimeOfDay { (minute + dawn) % minutes_a_day }

pub fn minute_of(time: TimeOfDay) -> Minute {
  claim result < minutes_a_day and time_at(result) == time

  (time - dawn).floor_mod(minutes_a_day)
}

fn is_due(chime: Chime, time: TimeOfDay) -> Bool {
  if chime.notes.is_empty() { return false }
  past = chime.repeat.past else return time == chime.time
  time % 60 == past and first_hourly_time <= time < hourly_curfew
}

// Chimes that are due together ring one after another, in the order that they're listed.
pub fn cues(chimes: [Chime]) -> List<Cue> {
  var found = List<Cue>()
  for minute in 0..minutes_a_day {
    for index, chime in chimes {
      if is_due(chime, time_at(minute)) { found.push(Cue { minute, index }) }
    }
  }

  found
}
