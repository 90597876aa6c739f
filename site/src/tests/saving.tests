// What the browser keeps. test/crash.mjs has what outlasts a crash.
import test_tabs { TabStorageArea, css, open_tab }
import ../state/belfry { Belfry }
import ./helpers { Source, ask_for, names, names_in }
import ./listener { Listener }

with test_tabs, Belfry = Listener {}

test "the chimes are still there after a reload" {
  tab = open_tab("/")
  tab.type("Notes", "B A G")
  tab.reload()
  expect tab.value("Notes") == "B A G" and tab.is_disabled("Undo")
}

test "chimes that an earlier build saved are carried over" {
  tab = open_tab("/")
  tab.store(:local, "chimes", `{"chimes":[{"id":4,"name":"Mine","notes":["b","a"]}]}`)
  tab.reload()
  expect tab.value("Name") == "Mine" and tab.value("Notes") == "B A"
  tab.type("Notes", "G")
  tab.reload()
  expect tab.value("Name") == "Mine" and tab.value("Notes") == "G"
}

// The last build without a room or locks wrote this.
const earlier_save = `{"chimes":[{"id":0,"name":"Lunch","notes":["c","d","e","g"],"repeat":"daily",`
  + `"time":720,"origin":7},{"id":3,"name":"Swans","notes":["c","rest","a"],"repeat":"half_past",`
  + `"time":720,"origin":0}]}`

test "an earlier save opens with all its chimes, no limit and no locks" {
  tab = open_tab("/")
  tab.store(:unsent, "chimes", earlier_save)
  tab.reload()
  expect names(tab) == ["Lunch", "Swans"] and tab.value("Notes") == "C D E G"
  expect tab.value("Room, in steps") == "" and tab.count(css(".chimes .locks")) == 0
}

test "two tabs keep each other's changes, and neither can undo the other's" {
  (first, second) = (open_tab("/"), open_tab("/"))
  first.type("Name", "Reveille")
  second.type("Notes", "B A G")
  expect first.value("Notes") == "B A G" and second.value("Name") == "Reveille"
  expect first.is_disabled("Undo")
}

test "saved text that can't be read gives the castle" {
  tab = open_tab("/")
  tab.store(:unsent, "chimes", `{"chimes":[{"id":12}]}`)
  tab.reload()
  expect tab.is_visible("8 of 10")
}

const unreadable_notice =
  "The chimes that were saved in this browser can’t be read. A change here will take their place."

test "saved chimes that can't be read aren't passed off as the castle" {
  tab = open_tab("/")
  tab.store(:unsent, "chimes", `{"chimes":[{"id":0,"name":"Mine","notes":["c","c_sharp"]}]}`)
  tab.reload()
  expect tab.is_visible(unreadable_notice)
}

test "whatever is saved and can't be read is announced, and kept until its writer agrees" {
  area = each(TabStorageArea.unsent, TabStorageArea.local)
  (text, source) = each(
    (`{"chimes":[{"id":0,"na`, Source.menu),
    (`{"chimes":[{"id":0,"name":"Mine","repeat":"weekly"}]}`, Source.pasted_link),
    (`{"chimes":[{"id":0,"name":"A"},{"id":0,"name":"B"}]}`, Source.link_in_new_tab),
  )

  first = open_tab("/")
  expect not first.is_visible(unreadable_notice)
  first.store(area, "chimes", text)
  first.reload()
  tab = ask_for(:nursery, source, first)
  tab.click("Keep mine")
  expect tab.is_visible(unreadable_notice) and tab.stored(area, "chimes") == text

  ask_for(:nursery, :menu, tab).click("Open them")
  expect names(tab) == names_in(:nursery) and not tab.is_visible(unreadable_notice)
}

test "chimes can still be written when the browser won't save them" {
  tab = open_tab("/")
  tab.set_storage_full(true)
  tab.click("D at note 1")
  expect tab.value("Notes") == "D E G C' - G C'"
}
