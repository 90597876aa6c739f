import test_tabs { BoundingBox, BrowserTab, css, open_tab }
import ./helpers { daily_chimes, open_clock }

with test_tabs

// Whether the box with this label shows an arrow on its left, and on its right. Each is whole or is
// clipped away, to within a pixel.
fn arrows(tab: BrowserTab, label: Str) -> (Bool, Bool) {
  [frame, clip, left, right] = tab.bounding_boxes(
    css("[aria-label='{label}'], [aria-label='{label}'] :is(.arrows, .arrows span)")
  ) else panic("the box has two arrows")

  (shows(left, clip, frame), shows(right, clip, frame))
}

fn shows(arrow: BoundingBox, clip: BoundingBox, frame: BoundingBox) -> Bool {
  from = max(arrow.x, max(clip.x, frame.x))
  to = min(arrow.x + arrow.width, min(clip.x + clip.width, frame.x + frame.width))
  expect arrow.width >= 16.0 and (to - from < 1.0 or to - from > arrow.width - 1.0)
  to - from >= 1.0
}

test "on a phone the chart and the grid point to what's out of sight, until it's reached" {
  set_time_limit(120s)
  tab = open_tab("/")
  tab.resize(390, 4000)
  for label in ["Pinning chart", "Note grid"] {
    box = css("[aria-label='{label}']")
    expect arrows(tab, label) == (false, true)
    tab.scroll_by(box, 50.0, 0.0)
    expect arrows(tab, label) == (true, true)
    tab.scroll_by(box, 2000.0, 0.0)
    expect arrows(tab, label) == (true, false)
    tab.scroll_by(box, -2000.0, 0.0)
    expect arrows(tab, label) == (false, true)
  }

  expect not tab.overflows_horizontally(css("html"))
  tab.resize(1280, 4000)
  for label in ["Pinning chart", "Note grid"] { expect arrows(tab, label) == (false, false) }
}

test "the chart's arrow comes and goes as the barrel grows and shrinks" {
  tab = open_clock(daily_chimes([("12:00", "C D E"), ("13:00", "F A F B F G")]))
  tab.resize(390, 4000)
  expect not tab.overflows_horizontally("Pinning chart")
  expect arrows(tab, "Pinning chart") == (false, false)
  tab.type("Notes", "C D E C D G C D A C D B C C D D")
  expect arrows(tab, "Pinning chart") == (false, true)
  tab.click("Undo")
  expect arrows(tab, "Pinning chart") == (false, false)
}

test "pressing an arrow scrolls, and sets no note beneath it" {
  tab = open_tab("/")
  tab.resize(390, 4000)
  tab.click(css(".editor .right"))
  expect arrows(tab, "Note grid") == (true, false)
  tab.click(css(".editor .left"))
  expect arrows(tab, "Note grid") == (false, true) and tab.is_disabled("Undo")
}
