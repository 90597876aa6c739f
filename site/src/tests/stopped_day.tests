// A day is stopped by any change, and by ringing a chime alone. Going on from there starts over the
// chime that was cut short, and leaves alone those that had finished.
import random
import test_tabs { BrowserTab, becomes_true, css, open_tab, wait }
import ../rules/link
import ../state/belfry { Belfry }
import ./helpers { daily_chimes, open_clock }
import ./listener { Listener, heard }

with test_tabs, Belfry = Listener {}

// Plays two chimes that are due together, until just these notes have been heard.
fn play_pair_until(notes: Str) -> BrowserTab {
  tab = open_clock(daily_chimes([("06:30", "C D E"), ("06:30", "G G A A B B")]))
  tab.set_frame_rate(20)
  tab.click("Play the day")
  expect becomes_true(5s, () => heard() == notes)
  tab
}

fn rename(tab: BrowserTab) { tab.type("Name", "X") }

test "a change during the second of two chimes that are due together leaves the first alone" {
  rename(play_pair_until("C D E G G"))
  wait(6s)
  expect heard() == "C D E G G G G A A B B"
}

test "a chime has finished as soon as its last bell is struck" {
  tab = play_pair_until("C D E")
  wait(each(0ms, 200ms, 500ms))
  rename(tab)
  wait(6s)
  expect heard() == "C D E G G A A B B"
}

test "a change just as the clock moves on rings neither again" {
  tab = play_pair_until("C D E G G A A B B")
  wait(each(0ms, 150ms, 200ms, 250ms, 1s))
  rename(tab)
  wait(6s)
  expect heard() == "C D E G G A A B B"
}

test "a finished chime is remembered through a pause and a second change" {
  tab = play_pair_until("C D E G")
  rename(tab)
  tab.click("Pause")
  tab.type("Notes", "F F")
  tab.click("Play on")
  wait(6s)
  expect heard() == "C D E G G G A A B B"
}

test "ringing a chime alone neither counts for the day nor makes it forget" {
  tab = play_pair_until("C D E G")
  tab.click("Edit Chime 2")
  tab.click("Ring it")
  wait(4s)
  tab.click("Play on")
  wait(6s)
  expect heard() == "C D E G" + " G G A A B B".repeat(2)
}

test "removing the finished chime doesn't skip the one that moves up the list" {
  tab = play_pair_until("C D E G")
  tab.click("Remove this chime")
  wait(6s)
  expect heard() == "C D E G G G A A B B"
}

test "a finished chime that's removed and brought back is still finished" {
  tab = play_pair_until("C D E G")
  tab.click("Remove this chime")
  tab.click("Undo")
  wait(6s)
  expect heard() == "C D E G G G A A B B"
}

test "a new chime isn't taken for the finished one that it replaces" {
  tab = play_pair_until("C D E G")
  tab.click("Pause")
  tab.click("Remove this chime")
  tab.click("Add a chime")
  tab.type("At", "06:30")
  tab.type("Notes", "F")
  tab.click("Play on")
  wait(6s)
  expect heard() == "C D E G G G A A B B F"
}

test "a chime of another clock isn't taken for a finished one" {
  tab = play_pair_until("C D E G")
  tab.visit("/#{link.write(daily_chimes([("06:30", "F F")]))}")
  tab.click("Open them")
  wait(6s)
  expect heard() == "C D E G F F"
}

test "a finished chime whose notes are cleared and brought back is still finished" {
  tab = play_pair_until("C D E G")
  tab.type("Notes", "")
  tab.click("Undo")
  wait(6s)
  expect heard() == "C D E G G G A A B B"
}

test "setting the clock back rings the finished chime again" {
  tab = play_pair_until("C D E G")
  tab.click(css(".cue", text: "2"))
  wait(6s)
  expect heard() == "C D E G C D E G G A A B B"
}

test "a change stops a chime that's rung alone" {
  tab = open_clock(daily_chimes([("06:30", "C D E G")]))
  tab.set_frame_rate(20)
  tab.click("Ring it")
  expect becomes_true(5s, () => heard() == "C D")
  tab.click("Lock note 1")
  wait(5s)
  expect heard() == "C D"
}

// Whatever is done to the chimes during a stop, going on rings just those that haven't been heard.
// The model knows nothing of ids. Each of its chimes simply remembers whether it has rung.
data Known { notes: Text, has_rung: Bool = false }

type Step = add | remove | write | clear | undo | open_link | open_link_elsewhere

// A new chime is set for noon, so that's when all of these are due.
fn open_link(tab: BrowserTab, is_elsewhere: Bool) -> List<Known> {
  address = "/#{link.write(daily_chimes([("12:00", "A A"), ("12:00", "B")]))}"
  if is_elsewhere {
    other = open_tab(address)
    if other.is_visible("Open them") { other.click("Open them") }
  } else {
    tab.visit(address)
    if tab.is_visible("Open them") { tab.click("Open them") }
  }

  [Known { notes: "A A" }, Known { notes: "B" }]
}

test "going on rings the chimes that haven't rung, whatever was done to them" {
  var dice = random.new(each(0..24))
  tab = open_clock(daily_chimes([("12:00", "C"), ("12:00", "D"), ("12:00", "E E E")]))
  tab.set_frame_rate(10)
  tab.type("Time of day", "360")
  tab.click("Play on")
  expect becomes_true(5s, () => heard() == "C D E")
  tab.click("Pause")

  var clock: List<Known> = [
    Known { notes: "C", has_rung: true },
    Known { notes: "D", has_rung: true },
    Known { notes: "E E E" },
  ]

  var history = List<List<Known>>()
  for count in 1..=5 {
    before = copy clock
    step = if clock.is_empty() { Step.add } else { Step.all[dice.below(Step.all.size)] }
    at = dice.below(max(clock.size, 1))
    if step is :remove | :write | :clear { tab.click(css(".chimes li:nth-child({at + 1}) button")) }
    match step {
      :add => {
        tab.click("Add a chime")
        clock.push(Known { notes: "" })
      }
      :remove => {
        tab.click("Remove this chime")
        _ = clock.remove(at)
      }
      :write | :clear => {
        notes = if step == :write { "F" + " G".repeat(count) } else { "" }
        if notes == clock[at].notes { continue }
        tab.type("Notes", notes)
        clock[at].notes = notes
      }
      :undo => {
        clock = history.pop() else continue
        tab.click("Undo")
        continue
      }
      :open_link | :open_link_elsewhere => {
        if clock.map(known => known.notes) == ["A A", "B"] { continue }
        clock = open_link(tab, step == :open_link_elsewhere)
      }
    }

    if step == :open_link_elsewhere { history.clear() } else { history.push(before) }
  }

  tab.click("4×")
  tab.click("Play on")
  wait(4s)
  still_due = clock.filter(known => not known.has_rung and not known.notes.is_empty())
  expect heard() == "C D E" + still_due.map(known => " {known.notes}").join("")
}
