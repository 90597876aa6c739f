import test_tabs { BoundingBox, css, open_tab }
import ./helpers { castle_pins }

with test_tabs

fn middle(box: BoundingBox) -> F64 { box.y + box.height / 2.0 }

test "the chart writes each chime under its steps, and goes on past the seam" {
  tab = open_tab("/")
  expect tab.texts(css(".chart .pin:not(.again) .letter")).join(" ") == castle_pins
  expect tab.texts(css(".chart .again .letter")) == ["E", "D", "C"]
  expect tab.count(css(".chart .overlap")) == 16 + 3

  // Lunch follows 3 steps of the half hour and 5 of the third quarter.
  lunch = ".tune.color-5"
  expect tab.texts(css(".tune.color-5 .letter")).join(" ") == "E F D G G A B C'"
  expect tab.attribute(css(lunch), "data-tip") == "Lunch, from step 9"
  expect tab.attribute(css(lunch), "transform") == "translate({8 * 26 + 1} {60 + 2 * 48 + 12})"
  tab.click(css(lunch))
  expect tab.value("Name") == "Lunch"
}

test "each row gives its chime's number, name and first step" {
  expect open_tab("/").texts(css(".labels li > *")).chunks(3).map(label => label.join(" ")) == [
    "4 Half hour from step 1",
    "5 Third quarter from step 4",
    "6 Lunch from step 9",
    "7 Feed the swans from step 14",
    "8 Light the lamps from step 22",
    "1 Open the gates from step 29",
    "2 The hour from step 34",
    "3 First quarter from step 39",
  ]
}

test "the labels can be read whole, each by its own bar, however far the chart is scrolled" {
  set_time_limit(120s)
  tab = open_tab("/")
  tab.type("Name", "Open the gates for the milkman")
  tab.resize(each(1280, 800, 390), 4000)
  for distance in [0.0, 2000.0] {
    tab.scroll_by("Pinning chart", distance, 0.0)
    (frame, bars) = (tab.bounding_box("Pinning chart"), tab.bounding_boxes(css(".chart .bar")))
    expect not tab.overflows_horizontally(css("html, .labels strong"))
    for part in ["strong", "small"] {
      labels = tab.bounding_boxes(css(".labels {part}"))
      expect labels.size == 8
      for row, box in labels {
        expect frame.x <= box.x and box.x + box.width <= frame.x + frame.width
        expect middle(box) < bars[row].y + bars[row].height
        expect row == 0 or middle(box) > bars[row - 1].y + bars[row - 1].height
      }
    }
  }
}

test "a bar begins under the number of its first step" {
  tab = open_tab("/")
  tab.resize(each(1280, 390), 900)
  bar = tab.bounding_box(css(".tune.color-5 .bar"))
  steps = tab.bounding_boxes(css(".chart .step-number"))
  expect steps[7].x + steps[7].width < bar.x < steps[8].x
}
