import random
import test_tabs { BrowserTab, css, open_tab, wait }
import ../rules/notes { Note }
import ../rules/samples { score_of }
import ../rules/score { Chime, Score }
import ../state/belfry { Belfry }
import ./helpers { enter_room, open_clock }
import ./listener { Listener, heard }

with test_tabs, Belfry = Listener {}

// Ten hourly chimes of sixteen notes, with the longest names.
fn open_fullest_clock() -> BrowserTab {
  var dice = random.new(1)
  chimes = List.filled_by(10, _ => {
    notes = List.filled_by(16, _ => Note.all[dice.below(Note.all.size)])
    Chime { id: 0, name: "W".repeat(30), notes, repeat: :half_past }
  })

  open_clock(score_of(chimes))
}

test "the fullest clock gets its suggestions, and fits a phone while it plays" {
  set_time_limit(240s)
  tab = open_fullest_clock()
  tab.resize(360, 740)
  tab.click("Play the day")
  wait(1s)
  expect tab.texts(css(".totals dd"))[0] == "160" and tab.count(css(".saving")) == 4
  expect not tab.overflows_horizontally(css("html"))
  expect not tab.overflows_horizontally(css(".caption"))
}

test "the fullest clock's plan fits a phone" {
  set_time_limit(240s)
  tab = open_fullest_clock()
  tab.resize(360, 740)
  tab.click("Lock note 16")
  enter_room(tab, "1")
  wait(1s)
  expect tab.count(css(".plan li")) == 10
  expect not tab.overflows_horizontally(css("html, .plan li, .chimes li"))
}

test "a barrel of one step goes round once for each note" {
  tab = open_tab("/")
  tab.click("Start from")
  tab.click("A bare barrel")
  tab.click("Add a chime")
  expect tab.is_disabled("Ring it")
  tab.type("Notes", "G G G")
  expect tab.texts(css(".chimes small")) == ["3 notes, in more than one turn"]
  tab.click("Ring it")
  wait(3s)
  expect heard() == "G G G" and tab.texts(css(".totals dd")) == ["3", "1", "2"]
}

test "pressing things at random breaks nothing" {
  set_time_limit(240s)
  tab = open_tab("/")
  tab.set_frame_rate(4)
  tab.click("Play the day")
  tab.run_random_steps(150)
}

test "pressing things at random breaks nothing while the chimes are over their room" {
  set_time_limit(240s)
  tab = open_tab("/")
  tab.click("Lock all")
  enter_room(tab, "20")
  wait(1s)
  tab.run_random_steps(100)
}
