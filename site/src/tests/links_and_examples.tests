// Another clock can come from the examples or from a link. Neither may cost someone their chimes.
import test_tabs { css, open_tab }
import ../rules/examples { Example }
import ../rules/link
import ./helpers { Source, ask_for, copy_link, daily_chimes, names, names_in, open_clock }

with test_tabs

test "a friend who opens a copied link gets the same chimes, and keeps their own changes" {
  mine = open_tab("/")
  mine.type("Name", "Réveil")
  mine.type("Notes", "B - A")

  theirs = open_tab(copy_link(mine), browser: "friend")
  expect theirs.value("Name") == "Réveil" and theirs.value("Notes") == "B - A"
  theirs.type("Notes", "G")
  theirs.reload()
  expect theirs.value("Notes") == "G" and theirs.count(css("dialog")) == 0
}

test "a link to the chimes that are already here asks nothing, and leaves nothing to undo" {
  first = open_tab("/")
  first.type("Name", "Mine")
  address = copy_link(first)
  expect first.is_visible("Copied a link to these chimes.")
  first.close()

  tab = open_tab(address)
  expect tab.value("Name") == "Mine" and tab.count(css("dialog")) == 0
  expect tab.is_disabled("Undo") and tab.address() == "/"
}

test "a damaged link is explained" {
  tab = open_tab("/#clock=eyJjaGlt")
  expect tab.is_visible("That link is damaged, so your chimes were left alone.")
  expect tab.is_visible("8 of 10")
}

// The last build without a room or locks wrote this.
const earlier_link =
  "/#clock=eyJjaGltZXMiOlt7ImlkIjowLCJuYW1lIjoiTHVuY2giLCJub3RlcyI6WyJjIiwiZCIsIm"
    + "UiLCJnIl0sInJlcGVhdCI6ImRhaWx5IiwidGltZSI6NzIwLCJvcmlnaW4iOjd9LHsiaWQiOjMsIm5hbWUiOiJTd2FucyI"
    + "sIm5vdGVzIjpbImMiLCJyZXN0IiwiYSJdLCJyZXBlYXQiOiJoYWxmX3Bhc3QiLCJ0aW1lIjo3MjAsIm9yaWdpbiI6MH1d"
    + "fQ"

test "an earlier link opens with all its chimes, no limit and no locks" {
  tab = open_tab(earlier_link)
  tab.reload()
  expect names(tab) == ["Lunch", "Swans"] and tab.value("Notes") == "C D E G"
  expect tab.value("Room, in steps") == "" and tab.count(css(".chimes .locks")) == 0
}

test "a link asks before it replaces chimes that were written here" {
  address = "/#{link.write(Example.westminster.score())}"
  tab = open_tab("/")
  tab.type("Name", "Mine")
  tab.visit(address)
  tab.click("Keep mine")
  expect tab.value("Name") == "Mine" and tab.address() == "/"
  tab.visit(address)
  tab.click("Open them")
  expect tab.is_visible("4 of 10")
  tab.click("Undo")
  expect tab.value("Name") == "Mine"
}

test "an example replaces the chimes until it's undone" {
  tab = open_tab("/")
  tab.click("Start from")
  tab.click("The Westminster quarters")
  expect tab.texts(css(".totals dd")) == ["40", "20", "20"]
  tab.click("Undo")
  expect tab.texts(css(".totals dd")) == ["58", "39", "19"]
}

test "picking an example and reloading doesn't lose the chimes that were written" {
  tab = open_clock(daily_chimes([("07:00", "C D")]))
  tab.click("Start from")
  tab.click("The nursery wing")
  tab.reload()
  expect names(tab) == ["Chime 1"]
}

type Answer = agree | refuse | escape | leave

test "written chimes give way to another clock just when their writer agrees" {
  (source, answer) = (each(Source.all), each(Answer.all))
  example = each(Example.nursery, Example.bare)
  first = open_clock(daily_chimes([("07:00", "C D")]))
  tab = ask_for(example, source, first)
  expect names(first) == ["Chime 1"]
  match answer {
    :agree => tab.click("Open them")
    :refuse => tab.click("Keep mine")
    :escape => tab.press("escape")
    :leave => tab.reload()
  }

  expect tab.count(css("dialog")) == 0
  first.reload()
  expect names(first) == if answer == :agree { names_in(example) } else { ["Chime 1"] }
}

test "an example gives way to another clock with no question" {
  tab = ask_for(:nursery, each(Source.all), open_tab("/"))
  expect names(tab) == names_in(:nursery) and tab.count(css("dialog")) == 0
}

test "the page names the example that it has opened, and says how to go back" {
  tab = ask_for(:nursery, :menu, open_tab("/"))
  expect tab.is_visible("Opened “The nursery wing”. Undo brings back the chimes that you had.")
  expect tab.texts(css(".totals dd")) == ["48", "38", "10"]
}
