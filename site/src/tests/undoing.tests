// Undo and Redo, by their buttons and by their keys. test/undo.mjs has the browser's own Undo.
import test_tabs { BrowserTab, css, open_tab }
import ../state/belfry { Belfry }
import ./helpers { daily_chimes, enter_room, locked_notes, open_castle_with, open_clock }
import ./listener { Listener }

with test_tabs, Belfry = Listener {}

const room = "Room, in steps"
const gates = "C E G C' - G C'"

test "what's typed in one field is one step to undo and redo" {
  tab = open_tab("/")
  tab.type("Name", "Reveille")
  tab.type("Notes", "B A G")
  tab.click("Undo")
  expect tab.value("Notes") == "C E G C' - G C'" and tab.value("Name") == "Reveille"
  tab.click("Undo")
  expect tab.value("Name") == "Open the gates" and tab.is_disabled("Undo")
  tab.press("control+shift+z")
  tab.click("Redo")
  expect tab.value("Notes") == "B A G" and tab.is_disabled("Redo")
}

test "undoing a removal brings the chime back to the editor" {
  tab = open_tab("/")
  tab.click("Edit Lunch")
  tab.click("Remove this chime")
  tab.click("Edit The hour")
  expect tab.is_visible("7 of 10")
  tab.press("control+z")
  expect tab.value("Name") == "Lunch" and tab.is_visible("8 of 10")
}

test "Undo goes back 200 changes, and no further" {
  set_time_limit(480s)
  tab = open_tab("/")
  for _ in 0..201 { tab.click("Lock note 1") }
  for _ in 0..200 {
    expect tab.is_enabled("Undo")
    tab.click("Undo")
  }

  expect tab.is_disabled("Undo") and locked_notes(tab) == [1]
}

type Step = add | remove | press_grid | rename | undo | redo | reload
type Steps = List<Step> where it.size <= 12

fn on_show(tab: BrowserTab) -> List<Text> {
  tab.texts(css(".chimes strong, .chimes small, .ring .step text"))
}

test "Undo, Redo and a reload agree with a plain list of what the page has shown" (steps: Steps) {
  set_time_limit(240s)
  tab = open_clock(daily_chimes([("07:00", "C D"), ("08:00", "E")]))
  var shown: List<List<Text>> = [on_show(tab)], at = 0
  for count, step in steps {
    match step {
      :undo => if at > 0 {
        tab.click("Undo")
        at -= 1
      }
      :redo => if at + 1 < shown.size {
        tab.click("Redo")
        at += 1
      }
      :reload => {
        tab.reload()
        (shown, at) = ([shown[at]], 0)
      }
      else => {
        if tab.count(css(".chimes li")) == (if step == :add { 10 } else { 0 }) { continue }
        match step {
          :add => tab.click("Add a chime")
          :remove => tab.click("Remove this chime")
          :press_grid => tab.click("G at note {count + 3}")
          else => {
            tab.type("Name", "No. {count}")
            tab.focus("Notes")
          }
        }

        shown.truncate(at + 1)
        shown.push(on_show(tab))
        at += 1
      }
    }

    expect on_show(tab) == shown[at]
    expect tab.is_enabled("Undo") == (at > 0) and tab.is_enabled("Redo") == (at + 1 < shown.size)
  }
}

test "Ctrl+Z in a new chime's name takes back the chime, and leaves the room" {
  tab = open_castle_with("45")
  tab.click("Add a chime")
  tab.press("control+z")
  expect tab.is_visible("8 of 10") and tab.value(room) == "45"
  tab.click("Copy pinning sheet")
  expect (tab.copied() else "").starts_with("Barrel: 45 steps\n")
  tab.press("control+shift+z")
  expect tab.is_visible("9 of 10")
}

test "Ctrl+Z in the At and Notes fields takes back the last change, and leaves the room" {
  tab = open_castle_with("45")
  tab.type("At", "07:30")
  tab.press_in("At", "control+z")
  expect tab.texts(css(".selected time")) == ["06:30"] and tab.value("At") == "06:30"
  expect tab.value(room) == "45"
  tab.click("D at note 1")
  tab.click("Notes")
  tab.press("control+z")
  expect tab.value("Notes") == gates and tab.value(room) == "45"
}

test "Ctrl+Z takes back a room that's being typed, and only then the change before it" {
  tab = open_castle_with("45")
  tab.click("Add a chime")
  tab.type(room, "33")
  tab.press("control+z")
  expect tab.is_visible("9 of 10") and tab.value(room) == "45"
  tab.press("control+z")
  expect tab.is_visible("8 of 10") and tab.value(room) == "45"

  // Typing is later than what was undone, so there's nothing to redo.
  tab.type(room, "50")
  tab.press("control+shift+z")
  expect tab.is_visible("8 of 10") and tab.value(room) == "50"
}

test "Ctrl+Z takes back a tune that ends in a mistake, all at once" {
  tab = open_castle_with("45")
  tab.type("Notes", "C D H")
  tab.press("control+z")
  expect tab.value("Notes") == gates and tab.texts(css(".mistake")).join("") == ""
  expect tab.value(room) == "45"
}

test "the browser's own Undo can't reach the room from behind a dialog" {
  tab = open_castle_with("45")
  tab.click("Start from")
  tab.click("The nursery wing")
  tab.press("control+z")
  tab.click("Keep mine")
  expect tab.value(room) == "45"
}

// Something that a person does. The last five are typing that changes no chime, and no room yet.
type Act =
  | add
  | press_grid
  | lock
  | rename
  | retune
  | retime
  | enter_room
  | type_room
  | mistype_room
  | misspell
  | add_space
  | clear_time

type Acts = List<Act> where it.size <= 2

// Gives the field that's left with such typing, if any. `turn` makes each act differ from the last.
fn perform(tab: BrowserTab, act: Act, turn: Int) -> Text? {
  match act {
    :add => tab.click("Add a chime")
    :press_grid => tab.click("G at note {turn + 5}")
    :lock => {
      tab.click("Edit {tab.texts(css(".chimes strong"))[0]}")
      tab.click("Lock note 1")
    }
    :rename => tab.type("Name", "No. {turn}")
    :retune => tab.type("Notes", "a".repeat(turn + 1))
    :retime => tab.type("At", "0{turn}:15")
    :enter_room => enter_room(tab, "2{turn}")
    :type_room => return typed(tab, room, "3{turn}")
    :mistype_room => return typed(tab, room, "lots")
    :misspell => return typed(tab, "Notes", "X{turn}")
    :add_space => return typed(tab, "Notes", "{tab.value("Notes")} ")
    :clear_time => return typed(tab, "At", "")
  }

  none
}

fn typed(tab: BrowserTab, field: Str, text: Str) -> Text {
  if field == "At" {
    tab.type(field, text)
  } else {
    tab.press_in(field, "control+a")
    tab.paste(field, text)
  }

  field
}

fn standing(tab: BrowserTab) -> (Text?, Text) { (tab.stored(:unsent, "chimes"), tab.value(room)) }

type Cursor = stays | name | notes | time | room | button

test "Ctrl+Z takes back just the last thing done, and Ctrl+Shift+Z redoes it" (
  earlier: Acts,
  last: Act,
  cursor: Cursor,
) {
  set_time_limit(480s)
  tab = open_clock(daily_chimes([("07:00", "C D")]))
  enter_room(tab, "45")
  for turn, act in earlier { _ = perform(tab, act, turn) }
  tab.focus("Copy link")
  before = standing(tab)
  field = perform(tab, last, earlier.size)
  (after, typing) = (standing(tab), field.map(it => tab.value(it)))
  if field is none {
    match cursor {
      :stays => {}
      :name => tab.focus("Name")
      :notes => tab.focus("Notes")
      :time => tab.focus("At")
      :room => tab.focus(room)
      :button => tab.focus("Copy link")
    }
  }

  tab.press("control+z")
  expect standing(tab) == before
  if field is some(it) { expect tab.value(it) != typing }
  tab.press("control+shift+z")
  expect standing(tab) == after and field.map(it => tab.value(it)) == typing
}
