// A day is stopped by any change, and by ringing a chime alone. Going on from there starts over the
// chime that was cut short, and leaves alone those that had finished.
import test_tabs { BrowserTab, becomes_true, css, wait }
import ../rules/link
import ../state/belfry { Belfry }
import ./helpers { daily_chimes, open_clock }
import ./listener { Listener, heard }

with test_tabs, Belfry = Listener {}

// Plays two chimes that are due together, until just these notes have been heard.
fn play_pair_until(notes: Str) -> BrowserTab {
  tab = open_clock(daily_chimes([("06:30", "C D E"), ("06:30", "G G A A B B")]))
  tab.set_frame_rate(20)
  tab.click("Play the day")
  expect becomes_true(5s, () => heard() == notes)
  tab
}

fn rename(tab: BrowserTab) { tab.type("Name", "X") }

test "a change during the second of two chimes that are due together leaves the first alone" {
  rename(play_pair_until("C D E G G"))
  wait(6s)
  expect heard() == "C D E G G G G A A B B"
}

test "a chime has finished as soon as its last bell is struck" {
  tab = play_pair_until("C D E")
  wait(each(0ms, 200ms, 500ms))
  rename(tab)
  wait(6s)
  expect heard() == "C D E G G A A B B"
}

test "a change just as the clock moves on rings neither again" {
  tab = play_pair_until("C D E G G A A B B")
  wait(each(0ms, 150ms, 200ms, 250ms, 1s))
  rename(tab)
  wait(6s)
  expect heard() == "C D E G G A A B B"
}

test "a finished chime is remembered through a pause and a second change" {
  tab = play_pair_until("C D E G")
  rename(tab)
  tab.click("Pause")
  tab.type("Notes", "F F")
  tab.click("Play on")
  wait(6s)
  expect heard() == "C D E G G G A A B B"
}

test "ringing a chime alone neither counts for the day nor makes it forget" {
  tab = play_pair_until("C D E G")
  tab.click("Edit Chime 2")
  tab.click("Ring it")
  wait(4s)
  tab.click("Play on")
  wait(6s)
  expect heard() == "C D E G" + " G G A A B B".repeat(2)
}

test "removing the finished chime doesn't skip the one that moves up the list" {
  tab = play_pair_until("C D E G")
  tab.click("Remove this chime")
  wait(6s)
  expect heard() == "C D E G G G A A B B"
}

test "a finished chime that's removed and brought back is still finished" {
  tab = play_pair_until("C D E G")
  tab.click("Remove this chime")
  tab.click("Undo")
  wait(6s)
  expect heard() == "C D E G G G A A B B"
}

test "a new chime isn't taken for the finished one that it replaces" {
  tab = play_pair_until("C D E G")
  tab.click("Pause")
  tab.click("Remove this chime")
  tab.click("Add a chime")
  tab.type("At", "06:30")
  tab.type("Notes", "F")
  tab.click("Play on")
  wait(6s)
  expect heard() == "C D E G G G A A B B F"
}

test "nor is a chime of another clock" {
  tab = play_pair_until("C D E G")
  tab.visit("/#{link.write(daily_chimes([("06:30", "F F")]))}")
  tab.click("Open them")
  wait(6s)
  expect heard() == "C D E G F F"
}

test "a finished chime whose notes are cleared and brought back is still finished" {
  tab = play_pair_until("C D E G")
  tab.type("Notes", "")
  tab.click("Undo")
  wait(6s)
  expect heard() == "C D E G G G A A B B"
}

test "setting the clock back rings the finished chime again" {
  tab = play_pair_until("C D E G")
  tab.click(css(".cue", text: "2"))
  wait(6s)
  expect heard() == "C D E G C D E G G A A B B"
}

test "a change stops a chime that's rung alone" {
  tab = open_clock(daily_chimes([("06:30", "C D E G")]))
  tab.set_frame_rate(20)
  tab.click("Ring it")
  expect becomes_true(5s, () => heard() == "C D")
  tab.click("Lock note 1")
  wait(5s)
  expect heard() == "C D"
}
