import ./examples { Example }
import ./notes { spell }

const castle = Example.castle.score()

fn heard(show: Performance) -> Text { spell(show.strikes.map(strike => strike.bell)) }

expect heard(solo(castle, Stance {}, 0)) == "C E G C' G C'"
expect heard(solo(castle, Stance { step: 35 }, 1)) == "G C' G A F G E D C"
expect heard(rest_of_day(castle, Stance { minute: 16 * 60 })) == "G A G E E D D C"
expect heard(rest_of_day(castle, Stance { minute: 16 * 60 + 1 })) == ""
expect rest_of_day(Score(), Stance {}).pose_at(1e9).minute == 1440.0

test "the castle's day has every note, and takes under two minutes" {
  show = rest_of_day(castle, Stance {})
  expect show.strikes.size == 12 * (9 + 4 + 6 + 8) + 6 + 8 + 8 + 8
  expect show.length < 120_000.0 and show.pose_at(show.length).minute == 1440.0
}

test "each strike comes just as its own pin reaches the hammers" (example: Example, from: Stance) {
  show = rest_of_day(example.score(), Stance { ..from, step: from.step % 200 })
  for strike in show.strikes {
    pose = show.pose_at(strike.time)
    step = pose.position.round().to_int() else panic("it's a number")
    expect (pose.position - F64(step)).abs() < 0.001
    expect show.barrel.pins[step % show.barrel.size()] == strike.bell

    Focus { index, note: some(note) } = pose.focus else panic("a chime is ringing")
    expect show.chimes[index].notes[note] == strike.bell
  }
}

test "neither the clock nor the barrel ever goes backward" (example: Example) {
  show = rest_of_day(example.score(), Stance {})
  var before = show.pose_at(0.0)
  for tick in 1..=3000 {
    pose = show.pose_at(show.length * F64(tick) / 3000.0)
    expect pose.minute >= before.minute and pose.position >= before.position
    before = pose
  }
}

test "a strike on the edge of two spans is in just one" {
  show = solo(castle, Stance {}, 2)
  edge = show.strikes[1].time
  expect show.strikes_between(0.0, edge).size == 2
  expect show.strikes_between(edge, show.length).size == 2
}

test "only the struck bell's hammer rises, and it falls as the bell rings" {
  show = solo(castle, Stance {}, 1)
  for strike in show.strikes {
    (before, after) = (show.pose_at(strike.time - 1.0), show.pose_at(strike.time + 1.0))
    expect notes.bells.filter(bell => before.lift(show.barrel, bell) > 0.0) == [strike.bell]
    expect before.lift(show.barrel, strike.bell) > 0.99
    expect after.lift(show.barrel, strike.bell) == 0.0
    expect show.shiver(strike.bell, strike.time) == 1.0
  }

  expect notes.bells.all(bell => show.pose_at(300.0).lift(show.barrel, bell) == 0.0)
}
