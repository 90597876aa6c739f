import test_tabs { BrowserTab, css, role, wait }
import ../state/belfry { Belfry }
import ./clocks { daily_chimes, open_clock }
import ./listener { Listener, heard }

with test_tabs, Belfry = Listener {}

fn mark(number: Int) -> Text { css(".cue.daily", text: "{number}") }

fn clock(tab: BrowserTab) -> Text { tab.texts(css(".caption time"))[0] }

test "Tab reaches the marks in the order that they ring, and Enter sets the very minute" {
  tab = open_clock(daily_chimes([("12:23", "C D"), ("12:00", "E F"), ("12:00", "G A")]))
  tab.focus("Play the day")
  for number in [2, 3, 1] {
    tab.press("tab")
    expect tab.is_focused(mark(number))
  }

  expect tab.is_focused(role(:button, "Chime 1, 12:23"))
  tab.press("enter")
  expect clock(tab) == "12:23"
  tab.click("Play on")
  wait(8s)
  expect heard() == "C D" and tab.is_visible("The day is done.")
}
