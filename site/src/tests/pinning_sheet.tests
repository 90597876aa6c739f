import test_tabs { BrowserTab, becomes_true, css, open_tab, wait }
import ../rules/notes { Note, bells, spell }
import ../rules/samples { RestOrCG }
import ../state/belfry { Belfry }
import ./helpers { daily_chimes, enter_room, open_clock, said }
import ./listener { Listener, heard }

with test_tabs, Belfry = Listener {}

const button = "Copy pinning sheet"
const copied = "Copied the pinning sheet."

const differs =
  "{copied} It differs from the chart, since blank steps would break a chime that crosses the seam."

const warning =
  "With this room, the pinning sheet differs from the chart. Take both the pins and the "
    + "start marks from the sheet."

fn sheet(tab: BrowserTab) -> List<Text> {
  tab.click(button)
  (tab.copied() else "").lines().map(line => "{line}")
}

// The pins and start marks, as someone would copy them out of the chart by hand.
fn charted(tab: BrowserTab) -> List<Text> {
  pins = tab.texts(css(".chart .pin:not(.again) .letter"))
  rows = bells.map(bell => {
    steps = List.filled_by(pins.size, at => at + 1).filter(step => pins[step - 1] == bell.letter)
    listed = if steps.is_empty() { "none" } else { steps.map(step => "{step}").join(", ") }
    "Bell {bell.letter}: {listed}"
  })

  labels = tab.texts(css(".labels li > *"))
    .chunks(3)
    .map(label => "{label[0]}. {label[1]}: {label[2].replace("from step", "start")}")

  rows + labels.sorted()
}

// The same lines of a sheet, without the chimes' lengths.
fn pins_and_starts(lines: [Text]) -> List<Text> {
  lines[1..9] + lines[9..].map(line => "{line.cut_last(',').0}")
}

test "the example in README.md runs as it's shown" {
  tab = open_tab("/")
  tab.click("Start from")
  tab.click("A bare barrel")
  for (name, notes) in [("Dawn", "C D E G"), ("Noon", "E G A B"), ("Dusk", "A B - C")] {
    tab.click("Add a chime")
    tab.type("Name", name)
    tab.type("Notes", notes)
  }

  expect tab.texts(css(".totals dd")) == ["12", "7", "5"]
  expect sheet(tab).join("\n") == """
    Barrel: 7 steps
    Bell C: 4
    Bell D: 5
    Bell E: 6
    Bell F: none
    Bell G: 7
    Bell A: 1
    Bell B: 2
    Bell C': none
    1. Dawn: start 4, length 4
    2. Noon: start 6, length 4
    3. Dusk: start 1, length 4
    """

  enter_room(tab, "6")
  wait(1s)
  expect tab.texts(css(".plan li :is(strong, .edit > :first-child, .after)"))
    == ["Dawn", "Drop note 2, which is D", "Leaves 6 steps"]
}

test "the castle's sheet is its chart, with no limit or with no steps spare" {
  tab = open_tab("/")
  enter_room(tab, each("", "39"))
  lines = sheet(tab)
  expect lines[0] == "Barrel: 39 steps" and lines[14] == "6. Lunch: start 9, length 8"
  expect pins_and_starts(lines) == charted(tab)
  expect said(tab) == copied
}

test "the sheet is for the room, and the page still goes by the smallest barrel" {
  spelled: List<Str> = ["C D E G", "E G A B", "D E", "", "F - C'"]
  tab = open_clock(daily_chimes(spelled.map(notes => ("12:00", notes))))

  // The room is still being typed when the button is pressed.
  tab.type("Room, in steps", "12")
  lines = sheet(tab)
  expect lines[0] == "Barrel: 12 steps" and tab.texts(css(".ring .size")) == ["9"]
  expect pins_and_starts(lines) == charted(tab)
  expect said(tab) == copied
}

test "the page says when the sheet had to differ from the chart" {
  tab = open_tab("/")
  enter_room(tab, "40")
  expect sheet(tab)[0] == "Barrel: 40 steps" and tab.texts(css(".ring .size")) == ["39"]
  expect said(tab) == differs
}

test "a sheet that begins as the chart does, and then has more pins, is said to differ" {
  tab = open_clock(daily_chimes([("12:00", "C G C G C")]))
  enter_room(tab, "6")
  expect sheet(tab)[1] == "Bell C: 1, 3, 5" and said(tab) == differs and tab.is_visible(warning)
}

test "chimes that are over have no sheet until the plan is applied" {
  tab = open_tab("/")
  enter_room(tab, "33")
  expect sheet(tab) == [] and said(tab) == "Nothing was copied. The chimes are 6 steps over."
  wait(1s)
  tab.click("Apply the plan")
  lines = sheet(tab)
  expect lines[0] == "Barrel: 33 steps"
  expect pins_and_starts(lines) == charted(tab)
}

test "chimes that fit have no sheet if no barrel of that size can play them" {
  tab = open_clock(daily_chimes([("12:00", "C G C G C")]))
  enter_room(tab, "3")
  tab.set_clipboard("Milk")
  expect sheet(tab) == ["Milk"]
  expect said(tab)
    == "Nothing was copied. The chimes only fit by crossing the seam, and no barrel of exactly 3 steps "
      + "can play them."
}

test "a bare barrel has no button" {
  tab = open_clock(daily_chimes([("12:00", "-")]))
  expect tab.is_visible(button)
  tab.type("Notes", "")
  expect not tab.is_visible(button)
}

test "a sheet is of what's written, even while a card is heard" {
  tab = open_tab("/")
  wait(1s)
  tab.click(css(".suggestions li:first-child button", text: "Hear it"))
  wait(500ms)
  expect sheet(tab)[0] == "Barrel: 39 steps"
}

test "copying by keyboard leaves the day, Undo and what's saved as they were" {
  tab = open_tab("/")
  tab.set_frame_rate(20)
  tab.click("Play the day")
  expect becomes_true(10s, () => heard() == "C E G")
  tab.press_in(button, each("enter", "space"))
  expect said(tab) == copied and tab.is_focused(button)
  expect becomes_true(5s, () => heard() == "C E G C' G C'")
  expect tab.is_visible("Pause") and tab.is_disabled("Undo")
  expect tab.stored_keys(:unsent) == [] and tab.stored_keys(:local) == []
}

test "a plain message goes after five seconds, and one with a caution after ten" {
  (room, lasts) = each(("39", 5s), ("40", 10s))
  tab = open_tab("/")
  enter_room(tab, room)
  tab.click(button)
  wait(lasts - 1s)
  expect said(tab).starts_with(copied)
  wait(2s)
  expect tab.count(css(".toast")) == 0
}

test "a sheet that differs is warned of before it's copied, long after, and after a reload" {
  tab = open_tab("/")
  enter_room(tab, each("40", "45", "160"))
  expect tab.is_visible(warning)
  tab.click(button)
  wait(1m)
  expect tab.is_visible(warning) and tab.count(css(".toast")) == 0
  tab.reload()
  expect tab.is_visible(warning)
  enter_room(tab, each("", "39", "33"))
  expect not tab.is_visible(warning)
}

test "there's no warning for a chart with blanks at its end, or when there's no sheet" {
  (spelled, room) = each(("C E G", "12"), ("C G C G C", "3"))
  tab = open_clock(daily_chimes([("12:00", spelled)]))
  enter_room(tab, room)
  expect tab.is_visible(button) and not tab.is_visible(warning)
}

test "the warning comes with a tune that crosses the seam, and goes when that's undone" {
  tab = open_clock(daily_chimes([("12:00", "C E G")]))
  enter_room(tab, "12")
  expect not tab.is_visible(warning)
  tab.type("Notes", "C E G C")
  expect tab.texts(css(".ring .size")) == ["3"] and tab.is_visible(warning)
  expect sheet(tab)[..2] == ["Barrel: 12 steps", "Bell C: 1, 4"]
  tab.press("control+z")
  expect tab.value("Notes") == "C E G" and not tab.is_visible(warning)
}

type Phrase = List<RestOrCG> where 1 <= it.size <= 5
type Phrases = List<Phrase> where 1 <= it.size <= 3

test "the page warns just when the sheet's pins or start marks aren't the chart's" (
  phrases: Phrases,
  extra: u8,
) {
  set_time_limit(480s)
  spelled = phrases.map(phrase => spell(phrase.map(note => note)))
  tab = open_clock(daily_chimes(spelled.map(notes => ("12:00", notes[..]))))
  size = tab.count(css(".chart .pin:not(.again)"))
  enter_room(tab, "{max(size - 1 + extra % 6, 1)}")
  is_warned = tab.is_visible(warning)
  lines = sheet(tab)
  expect is_warned == (not lines.is_empty() and pins_and_starts(lines) != charted(tab))
}
