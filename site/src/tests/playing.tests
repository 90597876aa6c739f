import test_tabs { BrowserTab, becomes_true, css, open_tab, wait }
import ../state/belfry { Belfry }
import ./helpers { daily_chimes, open_clock }
import ./listener { Listener, heard }

with test_tabs, Belfry = Listener {}

test "setting a note rings its bell, and clearing one doesn't" {
  tab = open_tab("/")
  tab.click("A at note 1")
  tab.click("E at note 2")
  expect heard() == "A"
}

fn caption(tab: BrowserTab) -> Text { tab.texts(css(".caption > :not(ol)")).join(" ") }

test "a chime that crosses the seam rings as it's written, and the clock stands still" {
  tab = open_tab("/")
  tab.click("Edit The hour")
  tab.click("Ring it")
  wait(1s)
  expect caption(tab) == "06:00 The hour ringing"
  wait(5s)
  expect heard() == "G C' G A F G E D C" and tab.is_visible("Play the day")
}

test "the whole day rings every chime in its turn, and can be played again" {
  set_time_limit(120s)
  tab = open_tab("/")
  tab.set_frame_rate(10)
  tab.click("4×")
  tab.click("Play the day")
  wait(35s)

  (first, second) = ("G C' G A F G E D C G E D C", "E D C D E G")
  var expected: List<Text> = ["C E G C' G C'"]
  for hour in 8..20 {
    expected.push(first)
    if hour == 12 { expected.push("E F D G G A B C'") }
    expected.push(second)
    if hour == 15 { expected.push("A B C' A F A G E") }
    expected.push("D E G A G E F D")
  }

  expect heard() == "{expected.join(" ")} G A G E E D D C"
  expect caption(tab) == "06:00 The day is done."
  tab.click("Play the day")
  wait(500ms)
  expect caption(tab) == "06:30 Open the gates ringing"
}

test "pausing in the middle of a chime loses no note and repeats none" {
  tab = open_tab("/")
  tab.click("Play the day")
  wait(1500ms)
  tab.click("Pause")
  wait(5s)
  expect heard() == "C E" and caption(tab) == "06:30 Open the gates paused"
  tab.click("Play on")
  wait(2s)
  expect heard() == "C E G C' G C'"
}

test "setting the clock skips to that time, by the slider or by a chime's mark" {
  tab = open_tab("/")
  tab.click(css(".cue", text: "7"))
  expect tab.value("Time of day") == "580" and tab.texts(css(".caption time")) == ["15:40"]
  tab.click("Play on")
  wait(700ms)
  tab.type("Time of day", "960")
  wait(4s)
  expect heard() == "A G A G E E D D C" and caption(tab).ends_with("No more chimes until dawn.")
}

test "a day goes on with the new barrel when a chime is changed or removed" {
  tab = open_tab("/")
  tab.click("Play the day")
  wait(200ms)
  tab.type("Notes", "B B")
  wait(2s)
  expect heard() == "B B"
  for _ in 0..8 { tab.click("Remove this chime") }
  wait(6s)
  expect heard() == "B B" and caption(tab) == "06:00 The day is done."
}

test "a suggestion can be heard without making it" {
  tab = open_tab("/")
  wait(1s)
  tab.click("Hear the edit to Feed the swans")
  wait(1s)
  expect caption(tab) == "06:00 Feed the swans as it would be with the edit"
  wait(4s)
  expect heard() == "A B C' A G A G E" and tab.is_disabled("Undo")
}

test "ringing a chime twice starts it over, and Mute silences it" {
  tab = open_tab("/")
  tab.click("Ring it")
  wait(700ms)
  tab.click("Ring it")
  wait(1100ms)
  tab.click("Mute")
  tab.click("A at note 9")
  tab.click("Ring it")
  wait(5s)
  expect heard() == "C C E"
}

test "the day and the hammers go on while it's muted" {
  tab = open_clock(daily_chimes([("06:00", "C D E F")]))
  tab.click("Play the day")
  wait(700ms)
  tab.click("Mute")
  wait(700ms)
  expect tab.texts(css(".bell.struck")).has("E") and caption(tab) == "06:00 Chime 1 ringing"
  tab.click("Mute")
  wait(1s)
  expect heard() == "C F"
}

test "the machine has the first pin just short of its own bell's rod, and the near start marks" {
  tab = open_tab("/")
  expect tab.attribute(css(".pin[data-step='1']"), "transform") == "translate(237 0)"
  expect tab.attribute(css("g:has(> .hammer[data-bell=E])"), "transform") == "translate(237 0)"

  // The rods are at a height of 172.7, and half a step of 39 is 3.9 below that.
  height = tab.attribute(css(".pin[data-step='1'] circle"), "cy")?.to_float()
  expect height?.to_fixed(1) == "176.6"

  // The last four steps and the first fifteen face the viewer.
  expect tab.texts(css(".machine .start")) == ["3", "4", "5", "6", "7"]
}

test "the machine cocks the right hammer, and then that bell shakes" {
  tab = open_tab("/")
  tab.click("Edit Lunch")
  tab.click("Ring it")
  wait(560ms)
  expect tab.attribute(css(".hammer.cocked"), "data-bell") == "E"
  expect tab.count(css(".bell.struck")) == 0 and tab.count(css(".pin.in-tune")) == 8
  wait(150ms)
  expect tab.texts(css(".bell.struck")) == ["E"] and tab.count(css(".hammer.cocked")) == 0
}

test "the tower's hands show the time, and the swans come for their chime" {
  tab = open_tab("/")
  tab.type("Time of day", "580")
  expect tab.attribute(css(".hour-hand"), "transform") == "rotate(110.0)"
  expect tab.attribute(css(".minute-hand"), "transform") == "rotate(240.0)"
  expect tab.count(css(".feeding")) == 0
  tab.click("Play on")
  wait(1s)
  expect tab.count(css(".feeding")) == 1
}

test "the caption, the grid, the list and the ring all follow the note that's ringing" {
  tab = open_tab("/")
  tab.click("Edit Half hour")
  tab.click("Ring it")
  wait(1300ms)
  expect tab.texts(css(".borrowings .now")) == ["C"]
  expect tab.attribute(css(".column.now [aria-pressed=true]"), "aria-label") == "C at note 3"
  expect tab.texts(css("li.ringing strong")) == ["Half hour"]

  // Its first three notes end two other chimes, and its last three begin one.
  expect tab.count(css(".stripes i")) == 9
  expect tab.attribute(css("li:last-child .stripes i"), "data-tip") == "Shared with Third quarter"

  // The third of 39 steps is from 18.5 to 27.7 degrees.
  turn = tab.attribute(css(".needle"), "transform") else ""
  expect "rotate(18.5)" < turn < "rotate(27.7)"
}

test "a suggestion is tried on its own barrel, and the written notes don't follow it" {
  tab = open_tab("/")
  wait(1s)
  tab.click("Edit Feed the swans")
  tab.click("Hear the edit to Feed the swans")

  // The fifth note is written F, and tried as G. It's struck at 1,980 ms.
  wait(1920ms)
  expect tab.attribute(css(".hammer.cocked"), "data-bell") == "G"
  expect tab.count(css(".column.now, li.ringing, .needle")) == 0
}

test "the barrel stays where a chime leaves it" {
  tab = open_tab("/")
  tab.click("Edit Half hour")
  tab.click("Ring it")
  wait(4s)

  // That took the first six steps, so the seventh now stands where the first did.
  height = tab.attribute(css(".pin[data-step='7'] circle"), "cy")?.to_float()
  expect height?.to_fixed(1) == "176.6"
}

test "a day that's paused at dawn offers to play on" {
  tab = open_clock(daily_chimes([("06:00", "C D E")]))
  tab.click("Play the day")
  wait(1s)
  tab.click("Pause")
  expect tab.texts(css(".play")) == ["Play on"]
}

type Interruption = pause | change | solo | skip_to_end

test "wherever the day was left, “Play the day” shows just when a press would play all of it" {
  tab = open_clock(daily_chimes([("06:00", "C D"), ("06:00", "E F"), ("06:30", "G A")]))
  tab.set_frame_rate(10)
  tab.click("Play the day")
  so_far = each("C", "C D E", "C D E F G")
  expect becomes_true(5s, () => heard() == so_far)
  interruption = each(Interruption.all)
  if interruption == :skip_to_end { tab.type("Time of day", "1440") }
  tab.click("Pause")
  if interruption == :change { tab.type("Name", "X") }
  if interruption == :solo { tab.click("Ring it") }

  (label, before) = (tab.texts(css(".play"))[0], heard())
  tab.click("4×")
  tab.click(label)
  wait(3s)
  expect (heard() == "{before} C D E F G A") == (label == "Play the day")
}
