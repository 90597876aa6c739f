// What the page's tests share: ways to open it, to work its controls and to read it back.
import json
import test_tabs { BrowserTab, css, open_tab, wait }
import ../rules/notes { tune }
import ../rules/samples { score_of }
import ../rules/score { Chime, Score, read_clock }

pub fn open_clock(written: Score) -> BrowserTab {
  tab = open_tab("/")
  tab.store(:unsent, "chimes", json.encode(written))
  tab
}

// Each is a time and a tune. They're named "Chime 1", "Chime 2" and so on, and are all new chimes.
pub fn daily_chimes(chimes: [(Str, Str)]) -> Score {
  score_of(List.filled_by(chimes.size, index => Chime {
    id: 0,
    name: "Chime {index + 1}",
    notes: tune(chimes[index].1),
    time: read_clock(chimes[index].0) else panic("the time is misspelled"),
    origin: Random.below(1_000_000_000),
  }))
}

// It waits for the cards, and for any plan.
pub fn open_castle_with(room: Str) -> BrowserTab {
  tab = open_tab("/")
  enter_room(tab, room)
  wait(1s)
  tab
}

pub fn enter_room(tab: BrowserTab, text: Str) {
  tab.type("Room, in steps", text)
  tab.press("enter")
}

// The numbers of the notes that the editor shows as locked.
pub fn locked_notes(tab: BrowserTab) -> List<Int> {
  List
    .filled_by(tab.count(css(".lock")), at => at + 1)
    .filter(number => tab.attribute("Lock note {number}", "aria-pressed") == "true")
}

// Presses Copy link, and gives the address to open.
pub fn copy_link(tab: BrowserTab) -> Text {
  tab.click("Copy link")
  (_, some(fragment)) = (tab.copied() else "").cut('#') else panic("the link has a fragment")
  "/#{fragment}"
}

// The message that's showing. There has to be just one.
pub fn said(tab: BrowserTab) -> Text {
  expect tab.count(css(".toast")) == 1
  words = tab.texts(css(".toast"))[0].replace(" ×", "")
  expect tab.is_visible(words)
  words
}
