#!/usr/bin/env node
// Has the built site plan for ten full chimes, in its real workers, while it's played and edited.
import assert from "node:assert/strict"
import { withSite } from "./chromium.mjs"

const notes = ["rest", "c", "d", "e", "f", "g", "a", "b", "high_c"]
let seed = 1
const drawNote = () => notes[(seed = seed * 48271 % 2147483647) % notes.length]
const chimes = Array.from({ length: 10 }, (_, id) => (
  { id, name: `Chime ${id + 1}`, notes: Array.from({ length: 16 }, drawNote), repeat: "half_past" }
))

// This runs in the tab, before the page.
function fitStopwatch(score) {
  saveAsEarlierBuild(score)

  // Gives how long it waited, and the longest that the page was too busy to run a timer.
  window.timeWaitFor = async isReady => {
    const began = performance.now()
    let last = began, stall = 0
    await pause(10)
    await waitFor(() => {
      stall = Math.max(stall, performance.now() - last)
      last = performance.now()
      return isReady()
    })

    return { took: last - began, stall }
  }
}

async function planWhilePlaying(visit) {
  const inTab = await visit(fitStopwatch, { chimes, room: 1 })
  const seen = await inTab(async () => {
    await waitFor(() => button("Apply to " + texts(".suggestions strong")[0]))
    button("Play the day").click()
    await waitFor(() => button("Pause"))

    // The first plan is likely still under way. It has to yield to one that spares this chime.
    button("Lock all").click()
    const timing = await timeWaitFor(() => texts(".chimes .locks")[0] && button("Apply the plan"))
    const [names, promised] = [texts(".plan strong"), texts(".plan .after").at(-1)]
    const [clock, before] = texts(".caption time, .ring .size")
    button("Apply the plan").click()
    await waitFor(() => texts(".ring .size")[0] !== before)
    return { ...timing, names, promised, clock, size: texts(".ring .size")[0] }
  })

  console.log(`the plan took ${seen.took | 0} ms, and the page stalled for ${seen.stall | 0} at most`)
  assert.deepEqual(seen.names.toSorted(), chimes.slice(1).map(chime => chime.name).toSorted())
  assert.equal(seen.promised, `Leaves ${seen.size} steps`)
  assert.notEqual(seen.clock, "06:00")

  // A slow machine stretches both. Without a worker, they would be about equal.
  assert.ok(seen.stall < seen.took / 2, "the page went on while the plan was worked out")
}

await withSite(process.env.SITE, planWhilePlaying)
console.log("ok: the fullest clock is planned for without holding up the page")
