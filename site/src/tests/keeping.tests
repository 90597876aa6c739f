import test_tabs { css, open_tab }
import ../state/belfry { Belfry }
import ./listener { Listener }

with test_tabs, Belfry = Listener {}

test "the chimes are still there after a reload" {
  tab = open_tab("/")
  tab.type("Notes", "B A G")
  tab.reload()
  expect tab.value("Notes") == "B A G" and tab.is_disabled("Undo")
}

test "what's typed in one field is one step to undo and redo" {
  tab = open_tab("/")
  tab.type("Name", "Reveille")
  tab.type("Notes", "B A G")
  tab.click("Undo")
  expect tab.value("Notes") == "C E G C' - G C'" and tab.value("Name") == "Reveille"
  tab.click("Undo")
  expect tab.value("Name") == "Open the gates" and tab.is_disabled("Undo")
  tab.press("control+shift+z")
  tab.click("Redo")
  expect tab.value("Notes") == "B A G" and tab.is_disabled("Redo")
}

test "undoing a removal brings the chime back to the editor" {
  tab = open_tab("/")
  tab.click("Edit Lunch")
  tab.click("Remove this chime")
  tab.click("Edit The hour")
  expect tab.is_visible("7 of 10")
  tab.press("control+z")
  expect tab.value("Name") == "Lunch" and tab.is_visible("8 of 10")
}

test "an example replaces the chimes until it's undone" {
  tab = open_tab("/")
  tab.click("Start from")
  tab.click("The Westminster quarters")
  expect tab.texts(css(".totals dd")) == ["40", "20", "20"]
  tab.click("Undo")
  expect tab.texts(css(".totals dd")) == ["58", "39", "19"]
}

test "two tabs keep each other's changes, and neither can undo the other's" {
  (first, second) = (open_tab("/"), open_tab("/"))
  first.type("Name", "Reveille")
  second.type("Notes", "B A G")
  expect first.value("Notes") == "B A G" and second.value("Name") == "Reveille"
  expect first.is_disabled("Undo")
}

test "saved text that can't be read gives the castle" {
  tab = open_tab("/")
  tab.store(:local, "chimes", `{"chimes":[{"id":12}]}`)
  tab.reload()
  expect tab.is_visible("8 of 10")
}

test "chimes can still be written when the browser won't save them" {
  tab = open_tab("/")
  tab.set_storage_full(true)
  tab.click("D at note 1")
  expect tab.value("Notes") == "D E G C' - G C'"
}
