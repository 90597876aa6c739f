// Runs a performance, a frame at a time, and rings the bells that it strikes.
import ../rules/day { Minute }
import ../rules/edits { Suggestion }
import ../rules/notes { Note }
import ../rules/performance { Performance, Pose, Stance }
import ../rules/plans
import ../rules/score { Chime, Id, minutes_a_day }
import ../rules/sharing
import ./belfry { Belfry }
import ./workshop

// A strike is noticed up to a frame late. Ringing each one this long after its true time keeps the
// rhythm even.
const sound_lag_ms = 30.0

// A hidden tab gets no frames, and shouldn't ring all that it missed when it comes back.
const longest_frame_ms = 100.0

pub table Speed | times: Int {
  normal        | 1
  double        | 2
  quadruple     | 4
}

// A trial is of a suggestion, on the barrel that it would give.
pub type Kind = day | solo | trial

data Run { kind: Kind, show: Performance }

var run: Run? = none
var elapsed = 0.0
var resting = Stance {}
var is_paused = false
pub var speed = Speed.normal
pub var is_muted = false

pub live kind = @run?.kind
pub live is_moving = @run is not none and not @is_paused
pub live is_playing_day = @is_moving and @kind == :day
pub live is_mid_day = @kind == :day or @resting.is_mid_day()
pub live pose: Pose = @run?.show.pose_at(@elapsed) else @resting.pose()
pub live minute: Minute = @pose.minute.floor().to_int_clamped(0, minutes_a_day)

// The chime that's ringing or being wound to, and which of its notes is at the hammers.
pub live chime: Chime? = if @pose.focus is some(focus) {
  @run?.show.chimes.get(focus.index)
} else {
  none
}

pub live note: Size? = @pose.focus?.note

// The machine shows what's being performed, which in a trial isn't what has been written.
pub live barrel = @run?.show.barrel else workshop.barrel
pub live chimes = @run?.show.chimes else workshop.current.chimes

live focus_index = @pose.focus?.index

pub live steps_in_tune: List<Size> = if @focus_index is some(index) {
  sharing.steps_of(@barrel, @chimes.map(it => it.notes), index)
} else {
  []
}

pub live sharers: List<List<Size>> = if @focus_index is some(index) {
  sharing.sharers(@barrel, @chimes.map(it => it.notes), index)
} else {
  []
}

// Which of a chime's notes is ringing, unless it's only being tried with an edit.
pub fn note_of(id: Id) -> Size? {
  if @chime?.id == id and @kind != :trial { @note } else { none }
}

pub fn lift(bell: Note) -> F64 { @pose.lift(@barrel, bell) }

pub fn shiver(bell: Note) -> F64 { @run?.show.shiver(bell, @elapsed) else 0.0 }

pub fn play_day() {
  Belfry.wake()
  if @kind == :day {
    @is_paused = false
    return
  }

  stop()
  if not @is_mid_day { @resting = Stance { step: @resting.step } }
  begin_day()
}

pub fn pause() { @is_paused = true }

pub fn set_clock(to: Minute) {
  was_playing = @is_playing_day
  stop()
  @resting = Stance { minute: to, step: @resting.step }
  if was_playing { begin_day() }
}

pub fn play_chime(id: Id) {
  index = workshop.current.index_of(id) else return
  Belfry.wake()
  stop()
  begin(:solo, performance.solo(workshop.current, @resting, index))
}

// Rings the last card's chime, on the barrel that all the cards would give.
pub fn try_out(cards: [Suggestion]) {
  last = cards.last() else return
  Belfry.wake()
  stop()
  begin(:trial, performance.solo(plans.applied(workshop.current, cards), @resting, last.index))
}

// Sounds a bell straight away, without the barrel.
pub fn tap(bell: Note) {
  Belfry.wake()
  ring(bell, none, 0.0)
}

pub fn set_speed(chosen: Speed) { @speed = chosen }

pub fn toggle_mute() {
  @is_muted = not @is_muted
  if @is_muted { Belfry.damp() }
}

fn ring(bell: Note, frame_ms: F64?, delay_ms: F64) {
  if not @is_muted { Belfry.ring(bell, frame_ms, delay_ms) }
}

fn begin_day() {
  begin(:day, performance.rest_of_day(workshop.current, @resting))
}

fn begin(started: Kind, show: Performance) {
  @run = Run { kind: started, show }
  @elapsed = 0.0
  @is_paused = false
}

fn stop() {
  current = @run else return
  stopped = current.show.stance_at(@elapsed)

  // A chime that's asked for by itself moves the barrel, but is no part of the day.
  if current.kind == :day { @resting = stopped } else { @resting.step = stopped.step }
  @run = none
}

// The barrel is pinned afresh after a change, and a day that was playing goes on with the new one.
task follow_changes {
  restart on workshop.current

  was_playing = @is_playing_day
  stop()
  if was_playing { begin_day() }
}

task perform {
  run while @is_moving

  var last_frame = await Window.next_frame()
  loop {
    now = await Window.next_frame()
    advance(now, min(now - last_frame, longest_frame_ms))
    last_frame = now
  }
}

fn advance(frame_ms: F64, real_ms: F64) {
  current = @run else return

  // A chime that's asked for by itself is always heard at its proper pace.
  rate = if current.kind == :day { F64(@speed.times) } else { 1.0 }
  until = @elapsed + real_ms * rate
  for strike in current.show.strikes_between(@elapsed, until) {
    ring(strike.bell, frame_ms, max(sound_lag_ms - (until - F64(strike.time)) / rate, 0.0))
  }

  @elapsed = until
  if until >= F64(current.show.length) { stop() }
}
