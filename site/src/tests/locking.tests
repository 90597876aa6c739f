import test_tabs { BrowserTab, css, open_blank_tab, open_tab }
import ../state/belfry { Belfry }
import ./helpers { daily_chimes, locked_notes, open_clock }
import ./listener { Listener }

with test_tabs, Belfry = Listener {}

fn open_locked(spelled: Str, numbers: [Int]) -> BrowserTab {
  tab = open_clock(daily_chimes([("12:00", spelled)]))
  for number in numbers { tab.click("Lock note {number}") }
  tab
}

test "notes and rests are locked one at a time or all at once, and the list says so" {
  tab = open_tab("/")
  expect locked_notes(tab) == [] and tab.count(css(".chimes .locks")) == 0
  tab.click("Lock note 5")
  tab.click("Lock note 1")
  expect locked_notes(tab) == [1, 5] and tab.texts(css(".selected .locks")) == ["2 locked"]
  tab.click("Edit Lunch")
  tab.click("Lock all")
  expect tab.texts(css(".chimes .locks")) == ["2 locked", "All locked"]
  tab.click("Lock note 8")
  expect locked_notes(tab) == [1, 2, 3, 4, 5, 6, 7]
  tab.click("Unlock all")
  expect locked_notes(tab) == [] and tab.texts(css(".chimes .locks")) == ["2 locked"]
  tab.click("Undo")
  expect locked_notes(tab) == [1, 2, 3, 4, 5, 6, 7]
}

test "the keyboard reaches each lock" {
  tab = open_locked("C - E", [])
  tab.focus("Remove this chime")
  for (target, key) in [("Lock all", "enter"), ("Unlock all", "space"), ("Lock note 1", "space")] {
    tab.press("tab")
    expect tab.is_focused(target)
    tab.press(key)
  }

  tab.press("tab")
  tab.press("enter")
  expect locked_notes(tab) == [1, 2] and tab.is_focused("Lock note 2")
}

test "a finger reaches each lock, on a phone" {
  tab = open_blank_tab()
  tab.add_touch_screen()
  tab.resize(390, 800)
  tab.visit("/")
  tab.paste("Notes", "C".repeat(9))
  for number in [1, 2, 16] { tab.tap("Lock note {number}") }
  expect locked_notes(tab) == [1, 2, 16] and not tab.overflows_horizontally(css("html"))
  expect tab.bounding_boxes(css(".lock")).all(box => box.width >= 24.0 and box.height >= 24.0)
}

test "each bell's cells are level with its letter, with a lock above them or not" {
  tab = open_locked("C D", [1])
  letter = tab.bounding_box(css(".letters span", text: "B"))
  for number in 1..=3 {
    cell = tab.bounding_box("B at note {number}")
    expect cell.y <= letter.y + letter.height / 2.0 <= cell.y + cell.height
  }
}

test "pasting keeps the locks at the shared ends, and Undo brings back the rest" {
  tab = open_locked("C D E G", [1, 2, 4])
  tab.press_in("Notes", "control+a")
  tab.paste("Notes", "C F F E G")
  expect tab.value("Notes") == "C F F E G" and locked_notes(tab) == [1, 5]
  tab.click("Undo")
  expect tab.value("Notes") == "C D E G" and locked_notes(tab) == [1, 2, 4]
}

test "a lock follows its note on the grid, until that note is changed" {
  tab = open_locked("G G A", [2])
  tab.click("Remove note 1")
  expect tab.value("Notes") == "G A" and locked_notes(tab) == [1]
  tab.click("E at note 1")
  expect tab.value("Notes") == "E A" and locked_notes(tab) == []
}

test "a note that takes a locked one's place is unlocked" {
  tab = open_locked("C - E", [1, 2, 3])
  tab.click("E at note 3")
  tab.click("G at note 3")
  expect tab.value("Notes") == "C - G" and locked_notes(tab) == [1]
}

test "a misspelling leaves the locks alone" {
  tab = open_locked("C D", [2])
  tab.press_in("Notes", "control+a")
  tab.paste("Notes", "H")
  expect locked_notes(tab) == [2]
}

test "a lock is asked about before it's replaced, unless it has been taken off again" {
  tab = open_tab("/")
  tab.click("Lock note 3")
  tab.click("Start from")
  tab.click("The nursery wing")
  tab.click("Keep mine")
  tab.click("Lock note 3")
  tab.click("Start from")
  tab.click("The nursery wing")
  expect tab.is_visible("6 of 10") and tab.count(css("dialog")) == 0
}
