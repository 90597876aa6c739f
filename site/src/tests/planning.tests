import test_tabs { BrowserTab, css, open_tab, wait }
import ../state/belfry { Belfry }
import ./helpers { copy_link, daily_chimes, enter_room, locked_notes, open_castle_with, open_clock }
import ./listener { Listener, heard }

with test_tabs, Belfry = Listener {}

// Each line's chime, edit and steps.
fn plan(tab: BrowserTab) -> List<Text> {
  tab.texts(css(".plan li :is(strong, .edit > :first-child, .after)"))
    .chunks(3)
    .map(line => line.join(": "))
}

fn outcome(tab: BrowserTab) -> Text { tab.texts(css(".outcome")).join("") }

fn size_and_fit(tab: BrowserTab) -> List<Text> { tab.texts(css(".ring .size, .fit")) }

const to_33: List<Text> = [
  "Feed the swans: Change note 5 from F to G: Leaves 35 steps",
  "Open the gates: Drop note 2, which is E: Leaves 34 steps",
  "The hour: Drop note 3, which is G: Leaves 33 steps",
]

test "there's a plan only while the chimes are over, and it's besides the cards" {
  room = each("", "40", "39", "38")
  tab = open_castle_with(room)
  expect tab.count(css(".plan")) == (if room == "38" { 1 } else { 0 })
  expect tab.count(css(".saving")) == 4
}

test "one press applies the plan, and one Undo takes it all back" {
  tab = open_castle_with("33")
  expect plan(tab) == to_33
  expect outcome(tab) == "This plan leaves 33 steps, so the chimes will fit your room of 33."
  tab.press_in("Apply the plan", "enter")
  expect size_and_fit(tab) == ["33", "The chimes fit, with no steps spare."]
  expect tab.count(css(".plan")) == 0 and tab.is_focused(css(".suggestions"))
  tab.click("Undo")
  wait(1s)
  expect size_and_fit(tab) == ["39", "The chimes are 6 steps over."]
  expect tab.value("Room, in steps") == "33" and plan(tab) == to_33
}

test "a plan that falls short says so and can be applied, and the next starts afresh" {
  tab = open_castle_with("29")
  expect plan(tab)
    == to_33 + [
      "Third quarter: Drop note 4, which is A: Leaves 32 steps",
      "Lunch: Drop note 4, which is G: Leaves 31 steps",
      "Light the lamps: Drop note 4, which is E: Leaves 30 steps",
    ]

  expect outcome(tab)
    == "This plan leaves 30 steps, and falls 1 step short. Apply it, and the next plan starts afresh."
  tab.click("Apply the plan")
  expect size_and_fit(tab) == ["30", "The chimes are 1 step over."] and plan(tab) == []
  wait(1s)
  expect tab.texts(css(".plan strong")) == ["Open the gates"]
}

// Which bell's track each pin that faces the viewer is in.
fn pins_on_show(tab: BrowserTab) -> List<Text?> {
  List
    .filled_by(39, step => css(".machine .pin[data-step='{step + 1}']"))
    .map(pin => if tab.count(pin) == 1 { tab.attribute(pin, "transform") } else { none })
}

test "a line is heard on the barrel that the plan has reached by then, and changes nothing" {
  tab = open_castle_with("33")
  tab.click("Hear the plan’s edit to Open the gates")
  tried = pins_on_show(tab)
  wait(8s)
  expect heard() == "C G C' G C'" and plan(tab) == to_33

  enter_room(tab, "34")
  tab.reload()
  wait(1s)
  expect pins_on_show(tab) != tried
  tab.click("Apply the plan")
  tab.click("Ring it")
  expect pins_on_show(tab) == tried
}

test "the plan is withdrawn by a note, a lock or the room, but not by a name" {
  tab = open_castle_with("33")
  tab.type("Name", "X")
  expect plan(tab).size == 3
  match each(1, 2, 3) {
    1 => tab.click("D at note 1")
    2 => tab.click("Lock note 2")
    else => enter_room(tab, "34")
  }

  expect plan(tab) == [] and not tab.is_visible("Apply the plan")
  expect tab.is_visible("Working out a plan…")
  wait(1s)
  expect tab.is_visible("Apply the plan")
}

test "another tab's lock withdraws the plan" {
  (first, second) = (open_castle_with("35"), open_tab("/"))
  second.click("Edit Feed the swans")
  second.click("Lock all")
  wait(1s)
  expect plan(first) == ["Light the lamps: Change note 1 from G to F: Leaves 35 steps"]
}

test "with every chime wholly locked there's no card, and nothing to apply" {
  tab = open_clock(daily_chimes([("12:00", "C D E G"), ("15:00", "C D E A")]))
  tab.click("Lock all")
  tab.click("Edit Chime 2")
  tab.click("Lock all")
  enter_room(tab, "7")
  wait(1s)
  expect size_and_fit(tab) == ["8", "The chimes are 1 step over."]
  expect outcome(tab) == "The chimes are 1 step over, and there’s no card to make a plan from."
  expect tab.count(css(":is(.suggestions, .plan) button")) == 0
}

fn expect_locked_castle(tab: BrowserTab) {
  wait(1s)
  expect plan(tab) == [
    "Third quarter: Change note 7 from F to E: Leaves 37 steps",
    "Open the gates: Change note 1 from C to G: Leaves 35 steps",
  ]

  expect tab.value("Room, in steps") == "35"
  expect tab.texts(css(".chimes li:has(.locks) strong")) == ["Feed the swans", "Light the lamps"]
  tab.click("Edit Feed the swans")
  expect locked_notes(tab) == [1, 2, 3, 4, 5, 6, 7, 8]
}

test "the room, the locks and so the plan outlast a reload, and go with a link" {
  tab = open_castle_with("35")
  for name in ["Feed the swans", "Light the lamps"] {
    tab.click("Edit {name}")
    tab.click("Lock all")
  }

  expect_locked_castle(tab)
  tab.reload()
  expect_locked_castle(tab)
  theirs = open_tab(copy_link(tab), browser: "friend")
  expect_locked_castle(theirs)
  for either in [tab, theirs] {
    either.click("Start from")
    either.click("The castle")
    either.click("Open them")
    expect either.value("Room, in steps") == "" and either.count(css(".chimes .locks")) == 0
  }
}
