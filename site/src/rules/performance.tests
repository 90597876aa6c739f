import sim
import ./examples { Example }
import ./notes { spell }
import ./samples { score_of }
import ./score { Chime, Repeat, TimeOfDay }

const castle = Example.castle.score()

fn heard(show: Performance) -> Text { spell(show.strikes.map(strike => strike.bell)) }

expect heard(solo(castle, Stance {}, 0)) == "C E G C' G C'"
expect heard(solo(castle, Stance { step: 35 }, 1)) == "G C' G A F G E D C"
expect heard(rest_of_day(castle, Stance { minute: 16 * 60 })) == "G A G E E D D C"
expect heard(rest_of_day(castle, Stance { minute: 16 * 60 + 1 })) == ""
expect rest_of_day(Score(), Stance {}).pose_at(1e9).minute == 1440.0

test "the castle's day has every note, and takes under two minutes" {
  show = rest_of_day(castle, Stance {})
  expect show.strikes.size == 12 * (9 + 4 + 6 + 8) + 6 + 8 + 8 + 8
  expect show.length < 120_000 and show.pose_at(F64(show.length)).minute == 1440.0
}

// With few times to choose from, chimes are often due together, or at the ends of the day.
type BusyTime = TimeOfDay where it is 0 | 359 | 360 | 361 | 480 | 1185
type Draft = List<(Tune, Repeat, BusyTime)> where it.size <= 5

fn timed(draft: Draft) -> List<Chime> {
  draft.map(((notes, repeat, time)) => Chime { id: 0, name: "", notes, repeat, time })
}

test "any day strikes what someone would who watched the clock and read the tunes" (draft: Draft) {
  var expected = List<Note>()
  for time in 6 * 60..30 * 60 {
    for (notes, repeat, at) in draft {
      is_hourly_time = 8 * 60 <= time < 20 * 60 and repeat.past == time % 60
      if is_hourly_time or (repeat == :daily and at == time % (24 * 60)) { expected.extend(notes) }
    }
  }

  expected.retain(note => note != :rest)
  expect heard(rest_of_day(score_of(timed(draft)), Stance {})) == spell(expected)
}

fn beats(strikes: [Strike]) -> List<Int> { strikes.map(strike => strike.time - strikes[0].time) }

test "a rest takes a step, and an hourly chime is hurried after its first ringing" {
  show = rest_of_day(score_of(timed([(notes.tune("C D - E"), :on_the_hour, 0)])), Stance {})
  expect beats(show.strikes[0..3]) == [0, 340, 1020]
  for hour in 1..12 {
    expect beats(show.strikes[3 * hour..3 * hour + 3]) == [0, 130, 390]
  }
}

test "a chime isn't hurried because another has rung" {
  show = rest_of_day(
    score_of(timed([(notes.tune("C D"), :daily, 0), (notes.tune("E F"), :daily, 0)])),
    Stance {},
  )
  expect beats(show.strikes[2..4]) == [0, 340]
}

test "each strike comes just as its own pin reaches the hammers" (example: Example, from: Stance) {
  expect_pins_on_time(example.score(), from)
}

test "each strike of any chimes comes with its own pin" (draft: Draft, from: Stance) {
  expect_pins_on_time(score_of(timed(draft)), from)
}

fn expect_pins_on_time(written: Score, from: Stance) {
  show = rest_of_day(written, Stance { ..from, step: from.step % 200 })
  for strike in show.strikes {
    pose = show.pose_at(F64(strike.time))
    step = pose.position.round().to_int() else panic("it's a number")
    expect (pose.position - F64(step)).abs() < 0.001
    expect show.barrel.pins[step % show.barrel.size()] == strike.bell

    Focus { index, note: some(note) } = pose.focus else panic("a chime is ringing")
    expect show.chimes[index].notes[note] == strike.bell

    // The clock stands at one of that chime's times.
    (chime, time) = (show.chimes[index], (pose.minute + 360.0).floor_mod(1440.0))
    if chime.repeat.past is some(past) {
      expect time.floor_mod(60.0) == F64(past)
    } else {
      expect time == F64(chime.time)
    }
  }
}

test "neither the clock nor the barrel ever goes backward" (example: Example) {
  expect_forward(rest_of_day(example.score(), Stance {}), 3000)
}

test "the clock and the barrel only go forward, whatever the chimes" (draft: Draft) {
  expect_forward(rest_of_day(score_of(timed(draft)), Stance {}), 200)
}

fn expect_forward(show: Performance, ticks: Int) {
  var before = show.pose_at(0.0)
  for tick in 1..=ticks {
    pose = show.pose_at(F64(show.length) * F64(tick) / F64(ticks))
    expect pose.minute >= before.minute and pose.position >= before.position
    before = pose
  }
}

test "a strike on the edge of two spans is in just one" {
  show = solo(castle, Stance {}, 2)
  edge = F64(show.strikes[1].time)
  expect show.strikes_between(0.0, edge).size == 2
  expect show.strikes_between(edge, F64(show.length)).size == 2
}

test "only the struck bell's hammer rises, and it falls as the bell rings" {
  show = solo(castle, Stance {}, 1)
  expect_hammers_on_time(show, 1.0)
  expect notes.bells.all(bell => show.pose_at(300.0).lift(show.barrel, bell) == 0.0)
}

test "the hammers keep time with any chimes" (draft: Draft) {
  expect_hammers_on_time(rest_of_day(score_of(timed(draft)), Stance { minute: 12 * 60 }), 0.5)
}

// Looks this many milliseconds to either side of each strike.
fn expect_hammers_on_time(show: Performance, margin: F64) {
  for strike in show.strikes {
    (before, after) =
      (show.pose_at(F64(strike.time) - margin), show.pose_at(F64(strike.time) + margin))
    expect notes.bells.filter(bell => before.lift(show.barrel, bell) > 0.0) == [strike.bell]
    expect before.lift(show.barrel, strike.bell) > 0.99
    expect after.lift(show.barrel, strike.bell) == 0.0
    expect show.shiver(strike.bell, F64(strike.time)) == 1.0
  }
}

test "a stop anywhere repeats no more than the chime that it cut short" (draft: Draft) {
  written = score_of(timed(draft))
  show = rest_of_day(written, Stance {})
  if show.strikes.is_empty() { return }
  near = show.strikes[Sim.below(show.strikes.size)].time
  time = F64(near + [-1, 0, 1, 65, 170, 171, 600][Sim.below(7)])
  stopped = show.stance_at(time)

  // The next bell belongs to the chime that starts over.
  var expected = show.strikes_between(time, F64(show.length)).map(strike => strike.bell)
  if show.strikes.first_where(strike => F64(strike.time) > time) is some(next) {
    Focus { index, note: some(at) } = show.pose_at(F64(next.time)).focus else panic("it's ringing")
    expected = written.chimes[index].notes[..at].filter(note => note != :rest) + expected
  }

  expect heard(rest_of_day(written, stopped)) == spell(expected)

  // The clock doesn't go back, and neither it nor the barrel jumps.
  pose = show.pose_at(time)
  expect 0.0 <= F64(stopped.minute) - pose.minute < 1.0
  turn = F64(show.barrel.size())
  expect (stopped.pose().position - pose.position + 0.501).floor_mod(turn) <= 1.002
}
