import test_tabs { BrowserTab, css, open_tab, wait }
import ../state/belfry { Belfry }
import ./helpers { daily_chimes, locked_notes, open_clock }
import ./listener { Listener }

with test_tabs, Belfry = Listener {}

const no_cards = "No single-note edit makes this barrel smaller, short of silencing a chime, "
  + "leaving it sounding the same as another, or taking it past 16 notes."

fn barrel_size(tab: BrowserTab) -> Int {
  tab.texts(css(".ring .size"))[0].to_int() else panic("the size is a number")
}

fn write_by_hand(tunes: [Str]) -> BrowserTab {
  tab = open_tab("/")
  tab.click("Start from")
  tab.click("A bare barrel")
  for spelled in tunes {
    tab.click("Add a chime")
    tab.type("Notes", spelled)
  }

  wait(1s)
  tab
}

test "the largest savings come first, and say what to do" {
  tab = open_tab("/")
  wait(1s)
  expect tab.texts(css(".suggestions strong"))
    == ["Feed the swans", "Light the lamps", "Third quarter", "Open the gates"]
  expect tab.texts(css(".saving"))
    == ["Saves 4 steps", "Saves 4 steps", "Saves 2 steps", "Saves 1 step"]
  expect tab.texts(css(".advice")) == [
    "Change note 5 from F to G",
    "Change note 1 from G to F",
    "Change note 7 from F to E",
    "Drop note 2, which is E",
  ]
  expect tab.texts(css(".sizes"))[0] == "39 → 35 steps"

  // The swans would then end in G A G E, which is how Light the lamps begins.
  expect tab.texts(css("li:first-child .difference > *")).join(" ") == "A B C' A F G A G E"
  expect tab.texts(css("li:first-child del, li:first-child ins")) == ["F", "G"]

  tab.click("Apply to Feed the swans")
  expect tab.value("Notes") == "A B C' A G A G E" and barrel_size(tab) == 35
  tab.click("Undo")
  expect barrel_size(tab) == 39
}

test "a note to drop and a note to add are both described" {
  tab = write_by_hand(["C D E F G A", "D E B F G"])
  expect tab.texts(css(".advice")) == ["Drop note 3, which is B", "Add B after note 3"]
  expect tab.texts(css(".difference del")) == ["B"] and tab.texts(css(".difference ins")) == ["B"]
  expect tab.texts(css("li:last-child .difference > *")).join(" ") == "C D E B F G A"
}

test "a rest is called a rest" {
  tab = write_by_hand(["C D E F G A", "D E - G"])
  expect tab.texts(css(".advice"))
    == ["Change note 4 from F to a rest", "Change note 3 from a rest to F"]
}

test "each edit saves what its card said, until none is left" {
  tab = write_by_hand(["C D E F", "G E D", "A B C D"])
  while tab.count(css(".saving")) > 0 {
    promised = tab.texts(css(".saving"))[0]
    before = barrel_size(tab)
    tab.click("Apply to {tab.texts(css(".suggestions strong"))[0]}")
    expect promised == "Saves {(before - barrel_size(tab)).with_noun("step", "steps")}"
    wait(1s)
  }

  expect barrel_size(tab) < 9
  expect tab.is_visible(no_cards)
}

test "old savings aren't shown while new ones are being found" {
  tab = open_tab("/")
  wait(1s)
  tab.click("D at note 1")
  expect tab.count(css(".saving")) == 0
  wait(1s)
  expect tab.count(css(".saving")) == 4
}

// Each card's chime, saving and edit.
fn cards(tab: BrowserTab) -> List<Text> {
  tab.texts(css(".suggestions :is(strong, .saving, .advice)"))
    .chunks(3)
    .map(card => card.join(": "))
}

test "lunch isn't made to sound like the swans" {
  tab = open_clock(daily_chimes([("12:00", "C D E G"), ("15:00", "C D E A")]))
  wait(1s)
  expect barrel_size(tab) == 8
  expect cards(tab) == [
    "Chime 1: Saves 4 steps: Drop note 4, which is G",
    "Chime 2: Saves 4 steps: Drop note 4, which is A",
  ]

  tab.click("Apply to Chime 1")
  wait(1s)
  expect cards(tab) == ["Chime 2: Saves 1 step: Change note 4 from A to C"]
}

test "a closing rest doesn't make a tune sound different" {
  tab = write_by_hand(["C D E G -", "C D E A"])
  expect barrel_size(tab) == 9
  expect cards(tab) == [
    "Chime 2: Saves 4 steps: Drop note 4, which is A",
    "Chime 1: Saves 3 steps: Add A after note 3",
  ]
}

test "a rest between bells makes a tune sound different" {
  tab = write_by_hand(["C D E G", "C D - E", "C D F"])
  expect barrel_size(tab) == 11
  expect cards(tab) == [
    "Chime 2: Saves 4 steps: Drop note 3, which is a rest",
    "Chime 1: Saves 3 steps: Change note 3 from E to F",
    "Chime 3: Saves 3 steps: Change note 3 from F to E",
  ]
}

test "the same tune twice is never suggested, but can be written by hand" {
  tab = write_by_hand(["C", "D"])
  expect barrel_size(tab) == 2 and cards(tab) == [] and tab.is_visible(no_cards)
  tab.type("Notes", "C")
  expect barrel_size(tab) == 1
}

test "a lock on the swans withdraws the cards at once, and the new ones spare it" {
  tab = open_tab("/")
  tab.click("Edit Feed the swans")
  wait(1s)
  tab.click("Lock note 5")
  expect cards(tab) == []
  wait(1s)
  expect cards(tab) == [
    "Light the lamps: Saves 4 steps: Change note 1 from G to F",
    "Feed the swans: Saves 3 steps: Add G after note 5",
    "Third quarter: Saves 2 steps: Change note 7 from F to E",
    "Open the gates: Saves 1 step: Drop note 2, which is E",
  ]
}

test "a card adds a note before a locked one, whose lock follows it, but never between two" {
  tab = open_clock(daily_chimes([("12:00", "C D E G"), ("15:00", "C D E A")]))
  tab.click("Lock note 4")
  wait(1s)
  expect cards(tab).has("Chime 1: Saves 3 steps: Add A after note 3")
  tab.click("Apply to Chime 1")
  expect tab.value("Notes") == "C D E A G" and locked_notes(tab) == [5]

  tab.click("Undo")
  tab.click("Lock note 3")
  wait(1s)
  expect cards(tab).has("Chime 1: Saves 1 step: Change note 1 from C to A")
}

test "when it's the locks that leave no cards, the sentence names them" {
  tab = write_by_hand(["C D E G", "C D E A"])
  tab.click("Lock all")
  tab.click("Edit Chime 1")
  tab.click("Lock all")
  wait(1s)
  expect cards(tab) == []
  expect tab.is_visible(no_cards.replace(", or", ", disturbing what you’ve locked, or"))
}

test "with nothing to offer the panel is short, and stays so while it searches again" {
  tab = write_by_hand(["C", "D"])
  tab.resize(1280, 900)
  expect tab.is_visible(no_cards) and tab.bounding_box(css(".suggestions")).height < 130.0
  tab.click("E at note 1")
  expect tab.count(css(".waiting")) == 1 and tab.bounding_box(css(".suggestions")).height < 130.0
}
