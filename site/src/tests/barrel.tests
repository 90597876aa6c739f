// The barrel as the ring, the totals and the list of chimes show it.
import test_tabs { BrowserTab, css, open_tab, wait }
import ../rules/notes { Note, spell }
import ../rules/samples { RestOrCDE }
import ../state/belfry { Belfry }
import ./helpers { castle_pins, daily_chimes, open_clock }
import ./listener { Listener }

with test_tabs, Belfry = Listener {}

test "the castle's chimes are listed with their times and what they share" {
  tab = open_tab("/")
  expect tab.texts(css(".chimes time"))
    == ["06:30", "hourly :00", "hourly :15", "hourly :30", "hourly :45", "12:20", "15:40", "22:00"]
  expect tab.texts(css(".chimes small")) == [
    "7 notes, 3 shared",
    "9 notes, 6 shared",
    "Free, inside The hour",
    "6 notes, 6 shared",
    "8 notes, 6 shared",
    "8 notes, 6 shared",
    "8 notes, 3 shared",
    "8 notes, 1 shared",
  ]
}

test "the barrel shows its pins, its size and the saving" {
  tab = open_tab("/")
  expect tab.texts(css(".ring .step text")).join(" ") == castle_pins
  expect tab.count(css(".ring .step circle")) == 38 and tab.count(css(".ring .shared")) == 16
  expect tab.texts(css(".ring .start text")) == ["4", "5", "6", "7", "8", "1", "2", "3"]
  expect tab.texts(css(".ring .size")) == ["39"]
  expect tab.texts(css(".totals dd")) == ["58", "39", "19"]
}

type ShortTune = List<RestOrCDE> where it.size <= 5
type FewTunes = List<ShortTune> where it.size <= 4

fn pins(tab: BrowserTab) -> List<Text> { tab.texts(css(".ring .step text")) }

fn start_of(tab: BrowserTab, index: Size) -> Int {
  tip = tab.attribute(css(".chart .tune[data-tip^='Chime {index + 1},']"), "data-tip") else ""
  step = tip.strip_prefix("Chime {index + 1}, from step ")?.to_int()
  (step else panic("the chime has a start mark")) - 1
}

// Holds the page to the brief's promises, by nothing but what it shows for generated chimes.
test "each tune reads off the ring from its mark, and each card saves its steps" (few: FewTunes) {
  set_time_limit(240s)
  spelled = few.map(notes => spell(notes.map(note => note)))
  tab = open_clock(daily_chimes(spelled.map(notes => ("12:00", notes[..]))))
  ring = pins(tab)
  for index, notes in few {
    if notes.is_empty() { continue }
    start = start_of(tab, index)
    expect List.filled_by(notes.size, i => ring[(start + i) % ring.size]).join(" ")
      == spelled[index]
  }

  written = few.sum(notes => notes.size)
  expect tab.texts(css(".totals dd")) == ["{written}", "{ring.size}", "{written - ring.size}"]

  wait(20ms)
  promises = tab.texts(css(".saving"))
  for i, name in tab.texts(css(".suggestions strong")) {
    tab.click("Apply to {name}")
    expect promises[i] == "Saves {(ring.size - pins(tab).size).with_noun("step", "steps")}"
    tab.click("Undo")
    wait(20ms)
  }
}

test "an arc runs from its chime's first step to its last" {
  tab = open_tab("/")
  tab.click("Edit Half hour")

  // It has steps 0 to 5 of 39, whose middles are 4.6 and 50.8 degrees from the seam.
  expect tab.attribute(css(".arc.selected"), "d") == "M 11.3 -139.5 A 140 140 0 0 1 108.4 -88.5"
  expect tab.attribute(css(".ring .start.color-3"), "transform") == "translate(11.3 -139.5)"
}

test "an arc goes the long way when it has to, and at most once round" {
  tab = open_clock(daily_chimes([("12:00", "C D E F"), ("13:00", "G")]))
  expect tab.texts(css(".chimes small")) == ["4 notes, none shared", "1 note, none shared"]
  expect (tab.attribute(css(".arc.selected"), "d") else "").contains(" A 140 140 0 1 1 ")

  tab.click("Remove this chime")
  tab.type("Notes", "C G C G")
  expect tab.attribute(css(".arc.selected"), "d") == "M 140.0 -0.0 A 140 140 0 1 1 140.0 -0.9"
}
