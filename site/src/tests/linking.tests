import test_tabs { css, open_tab }
import ../rules/examples { Example }
import ../rules/link

with test_tabs

test "a friend who opens a copied link gets the same chimes, and keeps their own changes" {
  mine = open_tab("/")
  mine.type("Name", "Réveil")
  mine.type("Notes", "B - A")
  mine.click("Copy link")
  (_, some(fragment)) = (mine.copied() else "").cut('#') else panic("the link has a fragment")

  theirs = open_tab("/#{fragment}", browser: "friend")
  expect theirs.value("Name") == "Réveil" and theirs.value("Notes") == "B - A"
  theirs.type("Notes", "G")
  theirs.reload()
  expect theirs.value("Notes") == "G" and theirs.count(css("dialog")) == 0
}

test "a link asks before it replaces chimes that were written here" {
  address = "/#{link.write(Example.westminster.score())}"
  tab = open_tab("/")
  tab.type("Name", "Mine")
  tab.visit(address)
  tab.click("Keep mine")
  expect tab.value("Name") == "Mine" and tab.address() == "/"
  tab.visit(address)
  tab.click("Open them")
  expect tab.is_visible("4 of 10")
  tab.click("Undo")
  expect tab.value("Name") == "Mine"
}

test "a damaged link is explained" {
  tab = open_tab("/#clock=eyJjaGlt")
  expect tab.is_visible("That link is damaged, so your chimes were left alone.")
  expect tab.is_visible("8 of 10")
}
