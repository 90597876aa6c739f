import test_tabs { BrowserTab, css, open_tab, role, wait }
import ../rules/score { TimeOfDay, clock_text }
import ../state/belfry { Belfry }
import ./helpers { daily_chimes, open_clock }
import ./listener { Listener, heard }

with test_tabs, Belfry = Listener {}

fn mark(number: Int) -> Text { css(".cue.daily", text: "{number}") }

fn clock(tab: BrowserTab) -> Text { tab.texts(css(".caption time"))[0] }

test "the timeline marks each ringing at its time" {
  tab = open_tab("/")
  expect tab.count(css(".cue")) == 4 * 12 + 4
  tab.type("At", "18:00")
  expect tab.attribute(css(".cue.color-0"), "data-tip") == "Open the gates, 18:00"
  expect tab.attribute(css(".cue.color-0"), "style") == "left: 50%; --row: 0;"
}

test "Tab reaches the marks in the order that they ring, and Enter sets the very minute" {
  tab = open_clock(daily_chimes([("12:23", "C D"), ("12:00", "E F"), ("12:00", "G A")]))
  tab.focus("Play the day")
  for number in [2, 3, 1] {
    tab.press("tab")
    expect tab.is_focused(mark(number))
  }

  expect tab.is_focused(role(:button, "Chime 1, 12:23"))
  tab.press("enter")
  expect clock(tab) == "12:23"
  tab.click("Play on")
  wait(8s)
  expect heard() == "C D" and tab.is_visible("The day is done.")
}

type Times = List<TimeOfDay> where 1 <= it.size <= 10

fn open_times(times: Times) -> BrowserTab {
  spelled = times.map(clock_text)
  open_clock(daily_chimes(spelled.map(at => (at[..], "C"))))
}

test "every mark is announced and works by the keyboard, from dawn to dawn" (times: Times) {
  set_time_limit(240s)
  tab = open_times(times)
  tab.focus("Play the day")
  for index in List.filled_by(times.size, i => i).sorted_by(i => (times[i] < 6 * 60, times[i])) {
    at = clock_text(times[index])
    tab.press("tab")
    expect tab.is_focused(role(:button, "Chime {index + 1}, {at}"))
    tab.press(if index % 2 == 0 { "space" } else { "enter" })
    expect clock(tab) == at
  }
}

test "the hourly marks take no Tab stops, and the slider moves by five minutes" {
  tab = open_tab("/")
  tab.focus("Play the day")
  for target in [mark(1), mark(6), mark(7), mark(8), "Time of day"] {
    tab.press("tab")
    expect tab.is_focused(target)
  }

  tab.press("right")
  expect clock(tab) == "06:05"
  tab.click(css(".cue[data-tip='Half hour, 09:30']"))
  expect clock(tab) == "09:30"
}

// Each mark has room for its number, lies within the timeline, and covers nothing else.
fn expect_clear_marks(tab: BrowserTab, count: Int) {
  marks = tab.bounding_boxes(css(".cue.daily"))
  others = tab.bounding_boxes(css(".caption, .transport input, .transport button:not(.cue)"))
  timeline = tab.bounding_box(css(".timeline"))
  expect marks.size == count and not tab.overflows_horizontally(css(".cue.daily"))
  for i, box in marks {
    expect not (marks[..i] + others).any(other => other.overlaps(box))
    expect timeline.x <= box.x <= timeline.x + timeline.width - box.width and timeline.y <= box.y
  }
}

test "ten marks at noon can all be read and pressed" {
  set_time_limit(120s)
  tab = open_times(List.filled(10, 12 * 60))
  tab.resize(each(1280, 390), 900)
  expect_clear_marks(tab, 10)
  for number in 1..=10 {
    tab.type("Time of day", "0")
    tab.tap(mark(number))
    expect clock(tab) == "12:00"
  }
}

// The marks run on past dawn or past midnight, and the timeline has its ends at dawn.
test "marks keep clear however close their times are, on any screen" {
  set_time_limit(240s)
  (first, gap) = (each(5 * 60 + 55, 23 * 60 + 55), each(1, 20, 61, 119, 120))
  tab = open_times(List.filled_by(10, i => (first + gap * (i * 3 % 10)) % (24 * 60)))
  for width in [1280, 769, 390, 320, 280] {
    tab.resize(width, 900)
    expect_clear_marks(tab, 10)
  }
}

test "a mark's tooltip doesn't keep the pointer from the other marks" {
  tab = open_times([12 * 60, 12 * 60, 14 * 60, 14 * 60])
  tab.hover(mark(2))
  wait(1s)
  expect tab.is_visible(role(:tooltip))
  number = each(1, 4)
  tab.point_at(mark(number), 8.0, 8.0)
  tab.pointer_down()
  tab.pointer_up()
  expect clock(tab) == if number == 1 { "12:00" } else { "14:00" }
}

test "a chime's first note gives it a mark, without moving the grid from under the pointer" {
  tab = open_tab("/")
  tab.resize(1280, 2000)
  tab.click("Add a chime")
  cell = tab.bounding_box("G at note 1")
  expect tab.count(mark(9)) == 0
  tab.click("G at note 1")
  expect tab.bounding_box("G at note 1") == cell
  expect_clear_marks(tab, 5)
}
