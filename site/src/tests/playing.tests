import test_tabs { css, open_tab, wait }
import ../state/belfry { Belfry }
import ./listener { Listener, heard }

with test_tabs, Belfry = Listener {}

test "setting a note rings its bell, and clearing one doesn't" {
  tab = open_tab("/")
  tab.click("A at note 1")
  tab.click("E at note 2")
  expect heard() == "A"
}
