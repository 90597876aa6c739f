import test_tabs { BrowserTab, css, open_tab }
import ../state/belfry { Belfry }
import ./helpers { daily_chimes, open_clock }
import ./listener { Listener }

with test_tabs, Belfry = Listener {}

fn lit_cells(tab: BrowserTab) -> Int { tab.count(css(".cell[aria-pressed=true]")) }

test "pressing the grid writes the tune, and the barrel follows" {
  tab = open_tab("/")
  tab.click("Edit First quarter")
  expect tab.value("Notes") == "G E D C" and lit_cells(tab) == 4
  expect tab.attribute("E at note 2", "aria-pressed") == "true"
  tab.click("B at note 6")
  tab.click("E at note 2")
  expect tab.value("Notes") == "G - D C - B"
  tab.click("Remove note 1")
  expect tab.value("Notes") == "- D C - B" and lit_cells(tab) == 3
  expect tab.texts(css(".totals dd")) == ["59", "44", "15"]
}

test "pressing the grid leaves alone the rests that were typed at the end" {
  tab = open_tab("/")
  tab.type("Notes", "C D - -")
  tab.click("G at note 1")
  expect tab.value("Notes") == "G D - -"
}

test "typing is left as it is until the field is left" {
  tab = open_tab("/")
  tab.type("Notes", "ceg")
  expect tab.value("Notes") == "ceg" and lit_cells(tab) == 3
  tab.focus("Name")
  expect tab.value("Notes") == "C E G"
}

test "a misspelled tune is explained, and the chime keeps what was typed before it" {
  tab = open_tab("/")
  tab.type("Notes", "C H")
  tab.focus("Name")
  expect tab.is_visible("There’s no “H” bell. Use C D E F G A B C', and - for a rest.")
  expect lit_cells(tab) == 1
  tab.type("Notes", "C".repeat(17))
  expect tab.is_visible("That’s 17 notes, and a chime can have 16.")
  expect lit_cells(tab) == 16

  tab.click("D at note 1")
  expect tab.value("Notes") == "D" + " C".repeat(15) and tab.texts(css(".mistake")).join("") == ""
}

test "a mistake doesn't follow to another chime" {
  tab = open_tab("/")
  tab.type("Notes", "X")
  tab.click("Edit Lunch")
  expect tab.value("Notes") == "E F D G G A B C'" and tab.value("At") == "12:20"
}

test "a chime can be renamed and retimed, and a cleared time is put back" {
  tab = open_tab("/")
  tab.type("Name", "Reveille")
  tab.type("At", "05:05")
  tab.type("At", "")
  tab.focus("Name")
  expect tab.value("At") == "05:05"
  expect tab.texts(css(".selected strong, .selected time")) == ["Reveille", "05:05"]
  tab.type("Rings", "Every quarter to")
  tab.type("Name", "")
  expect tab.texts(css(".selected strong, .selected time")) == ["Unnamed chime", "hourly :45"]
  expect not tab.is_visible("At") and tab.is_visible("Quiet from 20:00 to 08:00")
}

test "chimes can be added until there are ten" {
  tab = open_tab("/")
  tab.click("Add a chime")
  expect tab.is_focused("Name") and tab.value("Name") == "Chime 9"
  expect tab.texts(css(".selected small")) == ["No notes yet"]
  tab.click("Add a chime")
  expect tab.is_visible("10 of 10") and tab.is_disabled("The clock is full")
}

test "a new chime is set for noon, and takes the next number that no chime is named by" {
  tab = open_tab("/")
  for button in ["Add a chime", "Edit Open the gates", "Remove this chime", "Add a chime"] {
    tab.click(button)
  }

  expect tab.texts(css(".chimes strong"))[7..] == ["Chime 9", "Chime 10"]
  expect tab.texts(css(".chimes time"))[7..] == ["12:00", "12:00"]
}

test "removing every chime leaves a bare barrel" {
  tab = open_tab("/")
  for _ in 0..8 { tab.click("Remove this chime") }
  expect tab.is_visible("The barrel is bare. Add a chime, and write its tune here.")
  expect tab.texts(css(".totals dd")) == ["0", "0", "0"]
}

fn flat_refusal(flat: Str) -> Text {
  "There are no flats, so there’s no “{flat}” bell. Use C D E F G A B C', and - for a rest."
}

fn tune_on_barrel(tab: BrowserTab) -> Text { tab.texts(css(".tune .letter")).join(" ") }

test "a pasted flat is refused, and the tune stays as it was" {
  (text, flat) = each(("F G A Bb C'", "Bb"), ("C Eb G", "Eb"))
  tab = open_clock(daily_chimes([("12:00", "C")]))
  tab.press_in("Notes", "control+a")
  tab.paste("Notes", text)
  expect tab.texts(css(".mistake")) == [flat_refusal(flat)] and tune_on_barrel(tab) == "C"
}

test "a typed flat is refused, and the tune keeps what came before its b" {
  tab = open_clock(daily_chimes([("12:00", "C")]))
  tab.type("Notes", "F G A Bb C'")
  expect tab.texts(css(".mistake")) == [flat_refusal("Bb")] and tune_on_barrel(tab) == "F G A B"
}
