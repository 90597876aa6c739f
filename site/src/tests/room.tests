import test_tabs { BrowserTab, css, open_tab, wait }
import ../state/belfry { Belfry }
import ./helpers { enter_room }
import ./listener { Listener, heard }

with test_tabs, Belfry = Listener {}

const field = "Room, in steps"
const no_limit = "Enter the most steps that your barrel may have."
const reason = "The room must be a whole number from 1 to 160, or blank."

fn verdict(tab: BrowserTab) -> Text { tab.texts(css(".fit"))[0] }

fn refusal(tab: BrowserTab) -> Text { tab.texts(css(".refusal")).join("") }

test "the castle has no limit, and then fits or is over by the room that's entered" {
  tab = open_tab("/")
  expect tab.value(field) == "" and verdict(tab) == no_limit
  enter_room(tab, "40")
  expect verdict(tab) == "The chimes fit, with 1 step spare."
  enter_room(tab, "39")
  expect verdict(tab) == "The chimes fit, with no steps spare."
  enter_room(tab, "33")
  expect verdict(tab) == "The chimes are 6 steps over."
  enter_room(tab, "")
  expect verdict(tab) == no_limit
}

test "the room takes effect on leaving the field, and not while it's typed" {
  tab = open_tab("/")
  tab.type(field, "160")
  expect verdict(tab) == no_limit and tab.is_disabled("Undo")
  tab.focus("Name")
  expect verdict(tab) == "The chimes fit, with 121 steps spare."
}

test "text that isn't a room is refused with the reason, and the old room stands" {
  tab = open_tab("/")
  enter_room(tab, "39")
  for text in ["0", "161", "3.5"] {
    enter_room(tab, text)
    tab.focus("Name")
    expect refusal(tab) == "{reason} It’s still 39."
    expect tab.value(field) == "39" and verdict(tab) == "The chimes fit, with no steps spare."
  }

  tab.click("Undo")
  expect refusal(tab) == "" and tab.value(field) == "" and tab.is_disabled("Undo")
  tab.type(field, "lots")
  tab.focus("Name")
  expect refusal(tab) == "{reason} There’s still no limit."
  enter_room(tab, " ")
  expect refusal(tab) == ""
}

test "a barrel that's over is still the smallest, and plays" {
  tab = open_tab("/")
  enter_room(tab, "1")
  tab.click("Ring it")
  wait(5s)
  expect tab.texts(css(".ring .size")) == ["39"] and heard() == "C E G C' G C'"
}

test "the room is saved, undone, and asked about before it's replaced" {
  tab = open_tab("/")
  enter_room(tab, "35")
  tab.click("Remove this chime")
  tab.reload()
  expect tab.value(field) == "35"
  enter_room(tab, "20")
  tab.click("Undo")
  expect tab.value(field) == "35"

  fresh = open_tab("/", browser: "other")
  enter_room(fresh, "35")
  fresh.click("Start from")
  fresh.click("The castle")
  fresh.click("Open them")
  expect fresh.value(field) == ""
}

test "leaving the field moves nothing from under the pointer" {
  tab = open_tab("/")
  tab.resize(each(1280, 390), 4000)
  wait(1s)
  before = tab.bounding_boxes(css(".note-grid, .suggestions"))
  for text in ["3.5", "160", "0", "33"] {
    enter_room(tab, text)
    expect tab.bounding_boxes(css(".note-grid, .suggestions")) == before
  }
}
