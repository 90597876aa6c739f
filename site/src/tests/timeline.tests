import test_tabs { BrowserTab, css, open_tab, role, wait }
import ../rules/score { TimeOfDay, clock_text }
import ../state/belfry { Belfry }
import ./clocks { daily_chimes, open_clock }
import ./listener { Listener, heard }

with test_tabs, Belfry = Listener {}

fn mark(number: Int) -> Text { css(".cue.daily", text: "{number}") }

fn clock(tab: BrowserTab) -> Text { tab.texts(css(".caption time"))[0] }

test "Tab reaches the marks in the order that they ring, and Enter sets the very minute" {
  tab = open_clock(daily_chimes([("12:23", "C D"), ("12:00", "E F"), ("12:00", "G A")]))
  tab.focus("Play the day")
  for number in [2, 3, 1] {
    tab.press("tab")
    expect tab.is_focused(mark(number))
  }

  expect tab.is_focused(role(:button, "Chime 1, 12:23"))
  tab.press("enter")
  expect clock(tab) == "12:23"
  tab.click("Play on")
  wait(8s)
  expect heard() == "C D" and tab.is_visible("The day is done.")
}

type Times = List<TimeOfDay> where 1 <= it.size <= 10

fn open_times(times: Times) -> BrowserTab {
  spelled = times.map(clock_text)
  open_clock(daily_chimes(spelled.map(at => (at[..], "C"))))
}

test "every mark is announced and works by the keyboard, from dawn to dawn" (times: Times) {
  set_time_limit(240s)
  tab = open_times(times)
  tab.focus("Play the day")
  for index in List.filled_by(times.size, i => i).sorted_by(i => (times[i] < 6 * 60, times[i])) {
    at = clock_text(times[index])
    tab.press("tab")
    expect tab.is_focused(role(:button, "Chime {index + 1}, {at}"))
    tab.press(if index % 2 == 0 { "space" } else { "enter" })
    expect clock(tab) == at
  }
}

test "the hourly marks take no Tab stops, and the slider moves by five minutes" {
  tab = open_tab("/")
  tab.focus("Play the day")
  for target in [mark(1), mark(6), mark(7), mark(8), "Time of day"] {
    tab.press("tab")
    expect tab.is_focused(target)
  }

  tab.press("right")
  expect clock(tab) == "06:05"
  tab.click(css(".cue[data-tip='Half hour, 09:30']"))
  expect clock(tab) == "09:30"
}

// Each mark has room for its number, lies within the timeline, and covers nothing else.
fn expect_clear_marks(tab: BrowserTab, count: Int) {
  marks = tab.bounding_boxes(css(".cue.daily"))
  others = tab.bounding_boxes(css(".caption, .transport input, .transport button:not(.cue)"))
  timeline = tab.bounding_box(css(".timeline"))
  expect marks.size == count and not tab.overflows_horizontally(css(".cue.daily"))
  for i, box in marks {
    expect not (marks[..i] + others).any(other => other.overlaps(box))
    expect timeline.x <= box.x <= timeline.x + timeline.width - box.width and timeline.y <= box.y
  }
}

test "ten marks at noon can all be read and pressed" {
  tab = open_times(List.filled(10, 12 * 60))
  tab.resize(each(1280, 390), 900)
  expect_clear_marks(tab, 10)
  for number in 1..=10 {
    tab.type("Time of day", "0")
    tab.tap(mark(number))
    expect clock(tab) == "12:00"
  }
}
