import test_tabs { BrowserTab, css, open_tab }
import ../state/belfry { Belfry }
import ./helpers { daily_chimes, open_clock }
import ./listener { Listener }

with test_tabs, Belfry = Listener {}

test "the chimes are still there after a reload" {
  tab = open_tab("/")
  tab.type("Notes", "B A G")
  tab.reload()
  expect tab.value("Notes") == "B A G" and tab.is_disabled("Undo")
}

test "chimes that an earlier build saved are carried over" {
  tab = open_tab("/")
  tab.store(:local, "chimes", `{"chimes":[{"id":4,"name":"Mine","notes":["b","a"]}]}`)
  tab.reload()
  expect tab.value("Name") == "Mine" and tab.value("Notes") == "B A"
  tab.type("Notes", "G")
  tab.reload()
  expect tab.value("Name") == "Mine" and tab.value("Notes") == "G"
}

test "what's typed in one field is one step to undo and redo" {
  tab = open_tab("/")
  tab.type("Name", "Reveille")
  tab.type("Notes", "B A G")
  tab.click("Undo")
  expect tab.value("Notes") == "C E G C' - G C'" and tab.value("Name") == "Reveille"
  tab.click("Undo")
  expect tab.value("Name") == "Open the gates" and tab.is_disabled("Undo")
  tab.press("control+shift+z")
  tab.click("Redo")
  expect tab.value("Notes") == "B A G" and tab.is_disabled("Redo")
}

test "undoing a removal brings the chime back to the editor" {
  tab = open_tab("/")
  tab.click("Edit Lunch")
  tab.click("Remove this chime")
  tab.click("Edit The hour")
  expect tab.is_visible("7 of 10")
  tab.press("control+z")
  expect tab.value("Name") == "Lunch" and tab.is_visible("8 of 10")
}

test "an example replaces the chimes until it's undone" {
  tab = open_tab("/")
  tab.click("Start from")
  tab.click("The Westminster quarters")
  expect tab.texts(css(".totals dd")) == ["40", "20", "20"]
  tab.click("Undo")
  expect tab.texts(css(".totals dd")) == ["58", "39", "19"]
}

test "two tabs keep each other's changes, and neither can undo the other's" {
  (first, second) = (open_tab("/"), open_tab("/"))
  first.type("Name", "Reveille")
  second.type("Notes", "B A G")
  expect first.value("Notes") == "B A G" and second.value("Name") == "Reveille"
  expect first.is_disabled("Undo")
}

test "saved text that can't be read gives the castle" {
  tab = open_tab("/")
  tab.store(:unsent, "chimes", `{"chimes":[{"id":12}]}`)
  tab.reload()
  expect tab.is_visible("8 of 10")
}

test "chimes can still be written when the browser won't save them" {
  tab = open_tab("/")
  tab.set_storage_full(true)
  tab.click("D at note 1")
  expect tab.value("Notes") == "D E G C' - G C'"
}

type Step = add | remove | press_grid | rename | undo | redo | reload
type Steps = List<Step> where it.size <= 12

fn on_show(tab: BrowserTab) -> List<Text> {
  tab.texts(css(".chimes strong, .chimes small, .ring .step text"))
}

test "Undo, Redo and a reload agree with a plain list of what the page has shown" (steps: Steps) {
  set_time_limit(240s)
  tab = open_clock(daily_chimes([("07:00", "C D"), ("08:00", "E")]))
  var shown: List<List<Text>> = [on_show(tab)], at = 0
  for count, step in steps {
    match step {
      :undo => if at > 0 {
        tab.click("Undo")
        at -= 1
      }
      :redo => if at + 1 < shown.size {
        tab.click("Redo")
        at += 1
      }
      :reload => {
        tab.reload()
        (shown, at) = ([shown[at]], 0)
      }
      else => {
        if tab.count(css(".chimes li")) == (if step == :add { 10 } else { 0 }) { continue }
        match step {
          :add => tab.click("Add a chime")
          :remove => tab.click("Remove this chime")
          :press_grid => tab.click("G at note {count + 3}")
          else => {
            tab.type("Name", "No. {count}")
            tab.focus("Notes")
          }
        }

        shown.truncate(at + 1)
        shown.push(on_show(tab))
        at += 1
      }
    }

    expect on_show(tab) == shown[at]
    expect tab.is_enabled("Undo") == (at > 0) and tab.is_enabled("Redo") == (at + 1 < shown.size)
  }
}
