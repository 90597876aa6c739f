// When the bells are due, which is when the page asks for each one plus the delay that it gives.
// test/loudspeaker.mjs follows them from there.
import test_tabs { BrowserTab, open_tab, wait }
import ../rules/notes { Note }
import ../state/belfry { Belfry }
import ./helpers { daily_chimes, open_clock }

shared type Stopwatch { times: List<F64> = [] }

Stopwatch is Belfry {
  fn wake(self) {}
  fn ring(edit self, _bell: Note, _frame_ms: F64?, delay_ms: F64) { @times.push(now() + delay_ms) }
  fn damp(self) {}
}

with test_tabs, Belfry = Stopwatch {}

fn now() -> F64 { F64(Clock.now().ms()) }

// A step takes 340 ms, so its bells are due at these times after the first.
const beats = [0.0, 340.0, 1020.0, 1360.0, 1700.0, 2720.0]

fn open_chime(frame_rate: Int) -> BrowserTab {
  tab = open_clock(daily_chimes([("06:00", "C D - E F G - - A")]))
  tab.set_frame_rate(frame_rate)
  tab
}

// The stopwatch only reads whole milliseconds.
fn expect_beats(speed: Int, within: F64 = 1.0) {
  times = Belfry.times
  expect times.size == beats.size
  for i, beat in beats {
    expect (times[i] - times[0] - beat / F64(speed)).abs() <= within
  }
}

test "the day's rhythm is even at any speed, wherever the frames fall" {
  tab = open_chime(each(40, 60, 144))
  speed = each(1, 2, 4)
  tab.click("{speed}×")
  tab.click("Play the day")
  wait(4s / speed)
  expect_beats(speed)
}

test "a chime that's rung alone keeps its own pace" {
  tab = open_chime(60)
  tab.click("4×")
  tab.click("Ring it")
  wait(4s)
  expect_beats(1)
}

test "on a slow screen no bell is out by a frame, or asked for in the past" {
  open_chime(10).click("Play the day")
  wait(4s)
  expect_beats(1, within: 70.0)
  expect Belfry.ring.calls.all(call => call.args.delay_ms >= 0.0)
}

test "a bell sounds just after its hammer falls" {
  tab = open_chime(60)
  pressed = now()
  tab.click("Ring it")
  wait(1s)

  // The barrel winds for 450 ms and turns half a step, and it starts at the next frame.
  expect 620.0 <= Belfry.times[0] - pressed <= 620.0 + 30.0 + 17.0
}

test "a press on the grid is heard at once" {
  tab = open_tab("/")
  pressed = now()
  tab.click("A at note 1")
  expect Belfry.times == [pressed]
}

test "a tab that was hidden goes on in time, and doesn't ring all that it missed" {
  tab = open_chime(60)
  tab.click("Play the day")
  wait(700ms)
  tab.hide()
  wait(20s)
  tab.show()
  wait(3s)
  times = Belfry.times
  expect times.size == beats.size and times[1] - times[0] > 20_000.0
  for i in 2..beats.size {
    expect (times[i] - times[1] - (beats[i] - beats[1])).abs() <= 1.0
  }
}

test "each way of making a sound wakes the loudspeaker during its press" {
  tab = open_tab("/")
  wait(1s)
  tab.click(each("Play the day", "Ring it", "Hear the edit to Feed the swans", "A at note 1"))
  expect Belfry.wake.calls.size == 1
}
