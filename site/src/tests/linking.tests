import test_tabs { css, open_tab }
import ../rules/examples { Example }
import ../rules/link
import ./helpers { copy_link }

with test_tabs

test "a friend who opens a copied link gets the same chimes, and keeps their own changes" {
  mine = open_tab("/")
  mine.type("Name", "Réveil")
  mine.type("Notes", "B - A")

  theirs = open_tab(copy_link(mine), browser: "friend")
  expect theirs.value("Name") == "Réveil" and theirs.value("Notes") == "B - A"
  theirs.type("Notes", "G")
  theirs.reload()
  expect theirs.value("Notes") == "G" and theirs.count(css("dialog")) == 0
}

test "a link to the chimes that are already here asks nothing, and leaves nothing to undo" {
  first = open_tab("/")
  first.type("Name", "Mine")
  address = copy_link(first)
  expect first.is_visible("Copied a link to these chimes.")
  first.close()

  tab = open_tab(address)
  expect tab.value("Name") == "Mine" and tab.count(css("dialog")) == 0
  expect tab.is_disabled("Undo") and tab.address() == "/"
}

test "a link asks before it replaces chimes that were written here" {
  address = "/#{link.write(Example.westminster.score())}"
  tab = open_tab("/")
  tab.type("Name", "Mine")
  tab.visit(address)
  tab.click("Keep mine")
  expect tab.value("Name") == "Mine" and tab.address() == "/"
  tab.visit(address)
  tab.click("Open them")
  expect tab.is_visible("4 of 10")
  tab.click("Undo")
  expect tab.value("Name") == "Mine"
}

test "a damaged link is explained" {
  tab = open_tab("/#clock=eyJjaGlt")
  expect tab.is_visible("That link is damaged, so your chimes were left alone.")
  expect tab.is_visible("8 of 10")
}

// The last build without a room or locks wrote these.
const earlier_save = `{"chimes":[{"id":0,"name":"Lunch","notes":["c","d","e","g"],"repeat":"daily",`
  + `"time":720,"origin":7},{"id":3,"name":"Swans","notes":["c","rest","a"],"repeat":"half_past",`
  + `"time":720,"origin":0}]}`

const earlier_link =
  "/#clock=eyJjaGltZXMiOlt7ImlkIjowLCJuYW1lIjoiTHVuY2giLCJub3RlcyI6WyJjIiwiZCIsIm"
    + "UiLCJnIl0sInJlcGVhdCI6ImRhaWx5IiwidGltZSI6NzIwLCJvcmlnaW4iOjd9LHsiaWQiOjMsIm5hbWUiOiJTd2FucyI"
    + "sIm5vdGVzIjpbImMiLCJyZXN0IiwiYSJdLCJyZXBlYXQiOiJoYWxmX3Bhc3QiLCJ0aW1lIjo3MjAsIm9yaWdpbiI6MH1d"
    + "fQ"

test "an earlier link or save opens with all its chimes, no limit and no locks" {
  is_link = each(true, false)
  tab = open_tab(if is_link { earlier_link } else { "/" })
  if not is_link { tab.store(:unsent, "chimes", earlier_save) }
  tab.reload()
  expect tab.texts(css(".chimes strong")) == ["Lunch", "Swans"] and tab.value("Notes") == "C D E G"
  expect tab.value("Room, in steps") == "" and tab.count(css(".chimes .locks")) == 0
}
