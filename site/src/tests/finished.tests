// Whatever is done to the chimes during a stop, going on rings just those that haven't been heard.
// The model knows nothing of ids. Each of its chimes simply remembers whether it has rung.
import random
import test_tabs { BrowserTab, becomes_true, css, open_tab, wait }
import ../rules/link
import ../state/belfry { Belfry }
import ./helpers { daily_chimes, open_clock }
import ./listener { Listener, heard }

with test_tabs, Belfry = Listener {}

data Known { notes: Text, has_rung: Bool = false }

type Step = add | remove | write | clear | undo | open_link | open_link_elsewhere

// A new chime is set for noon, so that's when all of these are due.
fn open_link(tab: BrowserTab, is_elsewhere: Bool) -> List<Known> {
  address = "/#{link.write(daily_chimes([("12:00", "A A"), ("12:00", "B")]))}"
  if is_elsewhere {
    other = open_tab(address)
    if other.is_visible("Open them") { other.click("Open them") }
  } else {
    tab.visit(address)
    if tab.is_visible("Open them") { tab.click("Open them") }
  }

  [Known { notes: "A A" }, Known { notes: "B" }]
}

test "going on rings the chimes that haven't rung, whatever was done to them" {
  var dice = random.new(each(0..24))
  tab = open_clock(daily_chimes([("12:00", "C"), ("12:00", "D"), ("12:00", "E E E")]))
  tab.set_frame_rate(10)
  tab.type("Time of day", "360")
  tab.click("Play on")
  expect becomes_true(5s, () => heard() == "C D E")
  tab.click("Pause")

  var clock: List<Known> = [
    Known { notes: "C", has_rung: true },
    Known { notes: "D", has_rung: true },
    Known { notes: "E E E" },
  ]

  var history = List<List<Known>>()
  for count in 1..=5 {
    before = copy clock
    step = if clock.is_empty() { Step.add } else { Step.all[dice.below(Step.all.size)] }
    at = dice.below(max(clock.size, 1))
    if step is :remove | :write | :clear { tab.click(css(".chimes li:nth-child({at + 1}) button")) }
    match step {
      :add => {
        tab.click("Add a chime")
        clock.push(Known { notes: "" })
      }
      :remove => {
        tab.click("Remove this chime")
        _ = clock.remove(at)
      }
      :write | :clear => {
        notes = if step == :write { "F" + " G".repeat(count) } else { "" }
        if notes == clock[at].notes { continue }
        tab.type("Notes", notes)
        clock[at].notes = notes
      }
      :undo => {
        clock = history.pop() else continue
        tab.click("Undo")
        continue
      }
      :open_link | :open_link_elsewhere => {
        if clock.map(known => known.notes) == ["A A", "B"] { continue }
        clock = open_link(tab, step == :open_link_elsewhere)
      }
    }

    if step == :open_link_elsewhere { history.clear() } else { history.push(before) }
  }

  tab.click("4×")
  tab.click("Play on")
  wait(4s)
  still_due = clock.filter(known => not known.has_rung and not known.notes.is_empty())
  expect heard() == "C D E" + still_due.map(known => " {known.notes}").join("")
}
