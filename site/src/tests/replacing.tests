// Another clock can come from the examples or from a link. Neither may cost someone their chimes.
import test_tabs { BrowserTab, css }
import ./clocks { daily_chimes, open_clock }

with test_tabs

fn names(tab: BrowserTab) -> List<Text> { tab.texts(css(".chimes strong")) }

test "picking an example and reloading doesn't lose the chimes that were written" {
  tab = open_clock(daily_chimes([("07:00", "C D")]))
  tab.click("Start from")
  tab.click("The nursery wing")
  tab.reload()
  expect names(tab) == ["Chime 1"]
}
