// What the page's tests share: ways to open it, to work its controls and to read it back.
import json
import test_tabs { BrowserTab, css, open_tab, wait }
import ../rules/examples { Example }
import ../rules/link
import ../rules/notes { tune }
import ../rules/samples { score_of }
import ../rules/score { Chime, Score, read_clock }

// By hand, the castle's chimes overlap in the order 4, 5, 6, 7, 8, 1, 2 by 3, 3, 3, 0, 1, 2 and 3
// notes, and the four notes of chime 3 are inside chime 2. That saves 19 of 58.
pub const castle_pins =
  "E D C D E G A G E F D G G A B C' A F A G E G A G E E D D C E G C' - G C' G A F G"

pub fn open_clock(written: Score) -> BrowserTab {
  tab = open_tab("/")
  tab.store(:unsent, "chimes", json.encode(written))
  tab
}

// Each is a time and a tune. They're named "Chime 1", "Chime 2" and so on, and are all new chimes.
pub fn daily_chimes(chimes: [(Str, Str)]) -> Score {
  score_of(List.filled_by(chimes.size, index => Chime {
    id: 0,
    name: "Chime {index + 1}",
    notes: tune(chimes[index].1),
    time: read_clock(chimes[index].0) else panic("the time is misspelled"),
    origin: Random.below(1_000_000_000),
  }))
}

// It waits for the cards, and for any plan.
pub fn open_castle_with(room: Str) -> BrowserTab {
  tab = open_tab("/")
  enter_room(tab, room)
  wait(1s)
  tab
}

pub fn enter_room(tab: BrowserTab, text: Str) {
  tab.type("Room, in steps", text)
  tab.press("enter")
}

// The numbers of the notes that the editor shows as locked.
pub fn locked_notes(tab: BrowserTab) -> List<Int> {
  List
    .filled_by(tab.count(css(".lock")), at => at + 1)
    .filter(number => tab.attribute("Lock note {number}", "aria-pressed") == "true")
}

// Presses Copy link, and gives the address to open.
pub fn copy_link(tab: BrowserTab) -> Text {
  tab.click("Copy link")
  (_, some(fragment)) = (tab.copied() else "").cut('#') else panic("the link has a fragment")
  "/#{fragment}"
}

// The message that's showing. There has to be just one.
pub fn said(tab: BrowserTab) -> Text {
  expect tab.count(css(".toast")) == 1
  words = tab.texts(css(".toast"))[0].replace(" ×", "")
  expect tab.is_visible(words)
  words
}

pub type Source = menu | pasted_link | link_in_new_tab

// Returns the tab in which the other clock was asked for.
pub fn ask_for(example: Example, source: Source, tab: BrowserTab) -> BrowserTab {
  address = "/#{link.write(example.score())}"
  match source {
    :menu => {
      tab.click("Start from")
      tab.click(example.title)
    }
    :pasted_link => tab.visit(address)
    :link_in_new_tab => return open_tab(address)
  }

  tab
}

pub fn names(tab: BrowserTab) -> List<Text> { tab.texts(css(".chimes strong")) }

pub fn names_in(example: Example) -> List<Text> {
  example.score().chimes.map(chime => chime.title())
}
