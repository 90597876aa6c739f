// Opens the page on chimes of a test's choosing.
import json
import test_tabs { BrowserTab, css, open_tab }
import ../rules/notes { tune }
import ../rules/score { Chime, Score, read_clock }

pub fn open_clock(written: Score) -> BrowserTab {
  tab = open_tab("/")
  tab.store(:unsent, "chimes", json.encode(written))
  tab
}

// Each is a time and a tune. They're named "Chime 1", "Chime 2" and so on.
pub fn daily_chimes(chimes: [(Str, Str)]) -> Score {
  var written = Score()
  for index, (at, spelled) in chimes {
    name = "Chime {index + 1}"
    id = written.add(name, Random.below(1_000_000_000)) else panic("there are at most ten chimes")
    time = read_clock(at) else panic("the time is misspelled")
    written.update(Chime { ..written.chimes[id], notes: tune(spelled), time })
  }

  written
}

pub fn enter_room(tab: BrowserTab, text: Str) {
  tab.type("Room, in steps", text)
  tab.press("enter")
}

// The numbers of the notes that the editor shows as locked.
pub fn locked_notes(tab: BrowserTab) -> List<Int> {
  List
    .filled_by(tab.count(css(".lock")), at => at + 1)
    .filter(number => tab.attribute("Lock note {number}", "aria-pressed") == "true")
}
