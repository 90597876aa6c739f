// A schedule of how the clock and the barrel move. Times are in milliseconds from its beginning,
// and everything that's seen or heard is worked out from the time alone.
//
// For each chime the barrel first winds forward to the start mark, with the hammers held clear, and
// then plays from it. What rings is read off the barrel's pins, and not from the written tune.
part proofs/performance

import ./barrel { Barrel, plays }
import ./day { Cue, Minute }
import ./notes { Note, Tune }
import ./score { Chimes, Identity, Score, minutes_a_day }

const stately_step = 340
const hurried_step = 130
const shortest_winding = 450
const longest_winding = 4500
const ms_a_minute = 11
const dying_away = 900

// Where the clock and the barrel stand. `step` is the next to reach the hammers. `rung` has the
// chimes that have already finished in this minute, since several can be due in one.
pub data Stance { minute: Minute = 0, step: Size = 0, rung: List<Identity> = [] }

// Whether some of the day has gone by, and some is still to come.
pub fn Stance.is_mid_day(self) -> Bool {
  (@minute > 0 or not @rung.is_empty()) and @minute < minutes_a_day
}

fn Stance.is_before(self, cue: Cue, chimes: Chimes) -> Bool {
  @minute < cue.minute or (@minute == cue.minute and not @rung.has(chimes[cue.index].identity()))
}

type StepTime = Int where it == stately_step or it == hurried_step

// One ringing of one chime. `start` goes on counting up past the seam.
data Act { cue: Cue, start: Size, notes: Tune, begins: Size, step_time: StepTime }

fn Act.ends(self) -> Int { @begins + @notes.size * @step_time }

// A pin is in the middle of its step.
fn Act.time_of(self, note: Size) -> Int {
  require note < @notes.size
  claim 2 * (result - @begins) == (2 * note + 1) * @step_time

  @begins + note * @step_time + @step_time / 2
}

// To a listener a chime is over with its last bell, though the barrel has a little further to go.
fn Act.has_rung(self, time: F64) -> Bool {
  claim result
    == (F64(@begins) <= time
      and every i, note in @notes { note == :rest or F64(@time_of(i)) <= time })

  last = @notes.find_last_where(note => note != :rest) else return F64(@begins) <= time
  F64(@time_of(last)) <= time
}

pub data Strike { time: Int, bell: Note }

// `note` is none while the barrel is still winding to the chime's start mark.
pub data Focus { index: Size, note: Size? }

// A step is at the hammers when `position` is that whole number, give or take whole turns.
pub data Pose { minute: F64, position: F64, focus: Focus? = none }

pub type Performance {
  pub readonly chimes: Chimes,
  pub readonly barrel: Barrel,
  pub readonly strikes: List<Strike>,
  pub readonly length: Int,
  from: Stance,
  acts: List<Act>,
  last_minute: Minute,
}
  // The bells are struck one at a time, after the beginning and before the end.
  claim are_between(@strikes, 0, @length)
  claim are_acts(@acts, @chimes, @barrel, @length)
  claim every i, chime in @chimes { plays(@barrel.pins, @barrel.starts[i], chime.notes) }
  claim every act in @acts { is_struck(act, @strikes) }
  claim day.are_in_order(@acts.map(act => act.cue))
  claim every act in @acts { @from.minute <= act.cue.minute }

pub spec fn are_between(strikes: [Strike], from: Int, to: Int) -> Bool {
  every j, later in strikes {
    from < later.time < to and every i in 0..j { strikes[i].time < later.time }
  }
}

pub spec fn bells_struck(strikes: [Strike]) -> [Note] { strikes.map(strike => strike.bell) }

// The notes that were written for each of the cues' chimes in turn, without their rests.
pub spec fn bells_written(chimes: Chimes, cues: [Cue]) -> [Note] {
  cues.flat_map(cue => if cue.index < chimes.size {
    without_rests(chimes[cue.index].notes)
  } else {
    []
  })
}

pub spec fn without_rests(notes: [Note]) -> [Note] { notes.filter(note => note != :rest) }

// The day's cues from the stance's minute on, apart from those that have rung in that minute.
pub fn cues_ahead(chimes: Chimes, from: Stance) -> List<Cue> {
  claim day.are_in_order(result)
  claim every cue: Cue {
    result.has(cue)
      == (day.is_cue(cue, chimes)
        and cue.minute >= from.minute
        and not (cue.minute == from.minute and from.rung.has(chimes[cue.index].identity())))
  }

  day.cues(chimes).filter(cue => from.is_before(cue, chimes))
}

pub fn rest_of_day(score: Score, from: Stance) -> Performance {
  // It strikes the written notes of each chime that's due, in order, and nothing else.
  claim bells_struck(result.strikes) == bells_written(score.chimes, cues_ahead(score.chimes, from))

  schedule(score, from, cues_ahead(score.chimes, from), minutes_a_day)
}

// One chime, while the clock stands still.
pub fn solo(score: Score, from: Stance, index: Size) -> Performance {
  require index < score.chimes.size
  claim bells_struck(result.strikes) == without_rests(score.chimes[index].notes)

  schedule(score, from, [Cue { minute: from.minute, index }], from.minute)
}

fn schedule(score: Score, from: Stance, cues: [Cue], last_minute: Minute) -> Performance {
  proved require day.are_in_order(cues)
  proved require every cue in cues { cue.index < score.chimes.size and from.minute <= cue.minute }
  claim bells_struck(result.strikes) == bells_written(score.chimes, cues)
  claim result.acts.map(act => act.cue) == cues
  claim result.chimes == score.chimes and result.from == from

  barrel = Barrel(score.tunes())
  var acts = List<Act>(), strikes = List<Strike>(), stance = from, time = 0
  for done, cue in cues {
    invariant time >= 0 and are_acts(acts, score.chimes, barrel, time)
    invariant acts.map(act => act.cue) == cues[..done]
    invariant every later in cues[done..] { stance.minute <= later.minute }
    invariant are_between(strikes, 0, time)
      and every earlier in acts { is_struck(earlier, strikes) }
    invariant bells_struck(strikes) == bells_written(score.chimes, cues[..done])

    start = barrel.starts[cue.index]
    is_repeat = acts.any(act => act.cue.index == cue.index)
    act = Act {
      cue,
      start: stance.step + (start - stance.step).floor_mod(max(barrel.size(), 1)),
      notes: barrel.read(start, score.chimes[cue.index].notes.size),
      begins: time + winding_time(cue.minute - stance.minute),
      step_time: if is_repeat { hurried_step } else { stately_step },
    }

    (stance, time) = (Stance { minute: cue.minute, step: act.start + act.notes.size }, act.ends())
    strikes.extend(strikes_of(act))
    acts.push(act)
  }

  length = time + max(winding_time(last_minute - stance.minute), dying_away)
  Performance { chimes: score.chimes, barrel, strikes, length, from, acts, last_minute }
}

fn winding_time(minutes: Int) -> Int {
  min(shortest_winding + minutes * ms_a_minute, longest_winding)
}

fn strikes_of(act: Act) -> List<Strike> {
  claim bells_struck(result) == without_rests(act.notes)
  claim are_between(result, act.begins, act.ends())
  claim is_struck(act, result)

  var strikes = List<Strike>()
  for i, note in act.notes {
    if note != :rest { strikes.push(Strike { time: act.time_of(i), bell: note }) }
  }

  strikes
}

// It leaves out `from` and takes in `to`, so that spans which meet have each strike once.
pub fn Performance.strikes_between(self, from: F64, to: F64) -> List<Strike> {
  @strikes.filter(strike => from < F64(strike.time) <= to)
}

// However time is cut into frames, they have the same strikes between them, in the same order.
pub proof fn frames_join(show: Performance, from: F64, middle: F64, to: F64) {
  require from <= middle <= to
  claim show.strikes_between(from, middle) + show.strikes_between(middle, to)
    == show.strikes_between(from, to)

  spans_join(show.strikes, show.length, from, middle, to)
}

pub proof fn frames_miss_nothing(show: Performance, to: F64) {
  require to >= F64(show.length)
  claim show.strikes_between(0.0, to) == show.strikes
}

// How much a bell is still shaking, from 1 as it's struck down to 0.
pub fn Performance.shiver(self, bell: Note, time: F64) -> F64 {
  strike =
    @strikes.last_where(strike => strike.bell == bell and F64(strike.time) <= time) else return 0.0
  max(1.0 - (time - F64(strike.time)) / F64(dying_away), 0.0)
}

pub fn Performance.pose_at(self, time: F64) -> Pose {
  var stance = @from, since = 0.0
  for act in @acts {
    ready = Stance { minute: act.cue.minute, step: act.start }
    if time < F64(act.begins) {
      pose = between(stance, ready, (time - since) / (F64(act.begins) - since))
      return Pose { ..pose, focus: Focus { index: act.cue.index, note: none } }
    }

    if time < F64(act.ends()) { return act.pose_at(time) }
    (stance, since) = (Stance { ..ready, step: act.start + act.notes.size }, F64(act.ends()))
  }

  last = Stance { ..stance, minute: @last_minute }
  between(stance, last, min((time - since) / (F64(@length) - since), 1.0))
}

fn Act.pose_at(self, time: F64) -> Pose {
  steps = (time - F64(@begins)) / F64(@step_time)
  note = Size(steps.floor().to_int_clamped(0, @notes.size - 1))
  standing = Stance { minute: @cue.minute, step: @start }.pose()
  Pose { ..standing, position: standing.position + steps, focus: Focus { index: @cue.index, note } }
}

// The barrel starts and stops gently, and the clock keeps an even pace.
fn between(from: Stance, to: Stance, share: F64) -> Pose {
  eased = share * share * (3.0 - 2.0 * share)
  Pose {
    minute: F64(from.minute) + F64(to.minute - from.minute) * share,
    position: from.pose().position + F64(to.step - from.step) * eased,
  }
}

// A barrel stands between two steps, so that no pin holds a hammer up.
pub fn Stance.pose(self) -> Pose { Pose { minute: F64(@minute), position: F64(@step) - 0.5 } }

// How far a bell's hammer is cocked, from 0 to 1. A pin raises it for the last half step.
pub fn Pose.lift(self, barrel: Barrel, bell: Note) -> F64 {
  if @focus?.note is none { return 0.0 }
  coming = @position.floor() + 1.0
  step = coming.to_int() else return 0.0
  if barrel.pins[step.floor_mod(barrel.size())] != bell { return 0.0 }
  max(1.0 - 2.0 * (coming - @position), 0.0)
}

// Where things come to rest if they're stopped at this time.
pub fn Performance.stance_at(self, time: F64) -> Stance {
  claim is_stop(self, time, result.minute)
  claim every chime: Identity {
    result.rung.has(chime)
      == ((result.minute == @from.minute and @from.rung.has(chime)) or any act in @acts {
        act.cue.minute == result.minute
          and act.has_rung(time)
          and @chimes[act.cue.index].identity() == chime
      })
  }

  minute = @minute_after(time)
  step = (@pose_at(time).position + 0.5).round().to_int() else 0
  var rung: List<Identity> = if minute == @from.minute { @from.rung } else { [] }
  for act in @acts {
    if act.cue.minute == minute and act.has_rung(time) {
      rung.push(@chimes[act.cue.index].identity())
    }
  }

  Stance { minute, step: step.floor_mod(max(@barrel.size(), 1)), rung }
}

// It rounds up, so that the clock never goes back. However the floats fall, it stays between the
// last chime that has rung and the first that hasn't.
fn Performance.minute_after(self, time: F64) -> Minute {
  claim is_stop(self, time, result)

  earliest = @acts.last_where(act => act.has_rung(time))?.cue.minute else @from.minute
  latest = @acts.first_where(act => not act.has_rung(time))?.cue.minute else minutes_a_day
  @pose_at(time).minute.ceil().to_int_clamped(earliest, latest)
}

// Stop a day at any time, and go on. What's still to ring is just the chimes that had a bell left
// to strike, so none that has finished is rung again, and none is lost.
pub proof fn going_on(score: Score, from: Stance, time: F64, cue: Cue) {
  claim if rest_of_day(score, from) returns show and show.stance_at(time) returns stopped {
    cues_ahead(score.chimes, stopped).has(cue)
      == any act in show.acts { act.cue == cue and not act.has_rung(time) }
  }
}

// Whatever is done to the chimes during a stop, one that had finished waits for a later minute.
pub proof fn finished_chime_is_left_alone(show: Performance, time: F64, changed: Chimes, cue: Cue) {
  require show.stance_at(time) returns _
  require cues_ahead(changed, show.stance_at(time)).has(cue)
  claim every act in show.acts {
    if act.has_rung(time)
        and show.chimes[act.cue.index].identity() == changed[cue.index].identity() {
      act.cue.minute < cue.minute
    }
  }
}
