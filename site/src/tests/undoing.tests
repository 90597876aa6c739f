// Ctrl+Z and Ctrl+Shift+Z, wherever the cursor is.
import test_tabs { BrowserTab, css, open_tab }
import ../state/belfry { Belfry }
import ./clocks { enter_room }
import ./listener { Listener }

with test_tabs, Belfry = Listener {}

const room = "Room, in steps"
const gates = "C E G C' - G C'"

fn castle_with_room() -> BrowserTab {
  tab = open_tab("/")
  enter_room(tab, "45")
  tab
}

test "Ctrl+Z in a new chime's name takes back the chime, and leaves the room" {
  tab = castle_with_room()
  tab.click("Add a chime")
  tab.press("control+z")
  expect tab.is_visible("8 of 10") and tab.value(room) == "45"
  tab.click("Copy pinning sheet")
  expect (tab.copied() else "").starts_with("Barrel: 45 steps\n")
  tab.press("control+shift+z")
  expect tab.is_visible("9 of 10")
}

test "Ctrl+Z in the At and Notes fields takes back the last change, and leaves the room" {
  tab = castle_with_room()
  tab.type("At", "07:30")
  tab.press_in("At", "control+z")
  expect tab.texts(css(".selected time")) == ["06:30"] and tab.value("At") == "06:30"
  expect tab.value(room) == "45"
  tab.click("D at note 1")
  tab.click("Notes")
  tab.press("control+z")
  expect tab.value("Notes") == gates and tab.value(room) == "45"
}
