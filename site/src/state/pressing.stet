// A press of the mouse or a finger is lost if its target moves before it ends. The chart moves
// whenever the cards or the plan change height, and at the foot of the page so do the cards. So a
// room that's left, or the end of a search, waits for a press on either.

// A finger's click comes a moment after it has lifted, if at all.
const longest_click_delay = 300ms

// For a panel's pointerdown.
pub action begin() {
  restart if running

  await Window.wait_for(["pointerup", "pointercancel", "contextmenu"])
  await sleep(longest_click_delay)
}

// For its mouseup, by which time the click has its target. A tap sends one too.
pub fn end() { begin.stop() }

pub fn wait_for_end() {
  if begin.running { await until not begin.running }
}
