// The page's tests are in tests/, by subject. This one checks the loudspeaker that app.stet fits.
import test_tabs { open_tab, wait }

with test_tabs

test "the browser's own audio takes the bells without complaint" {
  tab = open_tab("/")
  tab.click("Ring it")
  wait(1s)
  expect tab.is_visible("ringing")
}
