import test_tabs { css, open_tab, wait }

with test_tabs

// By hand, the castle's chimes overlap in the order 4, 5, 6, 7, 8, 1, 2 by 3, 3, 3, 0, 1, 2 and 3
// notes, and the four notes of chime 3 are inside chime 2. That saves 19 of 58.
const castle_pins =
  "E D C D E G A G E F D G G A B C' A F A G E G A G E E D D C E G C' - G C' G A F G"

test "the castle's chimes are listed with their times and what they share" {
  tab = open_tab("/")
  expect tab.texts(css(".chimes time"))
    == ["06:30", "hourly :00", "hourly :15", "hourly :30", "hourly :45", "12:20", "15:40", "22:00"]
  expect tab.texts(css(".chimes small")) == [
    "7 notes, 3 shared",
    "9 notes, 6 shared",
    "Free, inside The hour",
    "6 notes, 6 shared",
    "8 notes, 6 shared",
    "8 notes, 6 shared",
    "8 notes, 3 shared",
    "8 notes, 1 shared",
  ]
}

test "the barrel shows its pins, its size and the saving" {
  tab = open_tab("/")
  expect tab.texts(css(".ring .step text")).join(" ") == castle_pins
  expect tab.count(css(".ring .step circle")) == 38 and tab.count(css(".ring .shared")) == 16
  expect tab.texts(css(".ring .start text")) == ["4", "5", "6", "7", "8", "1", "2", "3"]
  expect tab.texts(css(".ring .size")) == ["39"]
  expect tab.texts(css(".totals dd")) == ["58", "39", "19"]
}

test "an arc runs from its chime's first step to its last" {
  tab = open_tab("/")
  tab.click("Edit Half hour")

  // It has steps 0 to 5 of 39, whose middles are 4.6 and 50.8 degrees from the seam.
  expect tab.attribute(css(".arc.selected"), "d") == "M 11.3 -139.5 A 140 140 0 0 1 108.4 -88.5"
  expect tab.attribute(css(".ring .start.color-3"), "transform") == "translate(11.3 -139.5)"
}

test "the browser's own audio takes the bells without complaint" {
  tab = open_tab("/")
  tab.click("Ring it")
  wait(1s)
  expect tab.is_visible("ringing")
}

test "the chart writes each chime under its steps, and goes on past the seam" {
  tab = open_tab("/")
  expect tab.texts(css(".chart .pin:not(.again) .letter")).join(" ") == castle_pins
  expect tab.texts(css(".chart .again .letter")) == ["E", "D", "C"]
  expect tab.count(css(".chart .overlap")) == 16 + 3

  // Lunch follows 3 steps of the half hour and 5 of the third quarter.
  lunch = ".tune.color-5"
  expect tab.texts(css(".tune.color-5 .letter")).join(" ") == "E F D G G A B C'"
  expect tab.attribute(css(lunch), "data-tip") == "Lunch, from step 9"
  expect tab.attribute(css(lunch), "transform") == "translate({8 * 26 + 1} {60 + 2 * 48 + 12})"
  tab.click(css(lunch))
  expect tab.value("Name") == "Lunch"
}

test "the machine has the first pin just short of its own bell's rod, and the near start marks" {
  tab = open_tab("/")
  expect tab.attribute(css(".pin[data-step='1']"), "transform") == "translate(237 0)"
  expect tab.attribute(css("g:has(> .hammer[data-bell=E])"), "transform") == "translate(237 0)"

  // The rods are at a height of 172.7, and half a step of 39 is 3.9 below that.
  height = tab.attribute(css(".pin[data-step='1'] circle"), "cy")?.to_float()
  expect height?.to_fixed(1) == "176.6"

  // The last four steps and the first fifteen face the viewer.
  expect tab.texts(css(".machine .start")) == ["3", "4", "5", "6", "7"]
}

test "the timeline marks each ringing at its time" {
  tab = open_tab("/")
  expect tab.count(css(".cue")) == 4 * 12 + 4
  tab.type("At", "18:00")
  expect tab.attribute(css(".cue.color-0"), "data-tip") == "Open the gates, 18:00"
  expect tab.attribute(css(".cue.color-0"), "style") == "left: 50%; --row: 0;"
}
