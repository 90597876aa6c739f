#!/usr/bin/env node
// Opens a link just after a crash, while the latest chimes are still on their way back.
import assert from "node:assert/strict"
import { setTimeout as sleep } from "node:timers/promises"
import { withSite } from "./chromium.mjs"

const mine = [
  "Mine", "Three blind mice", "Mary's lamb", "London Bridge", "Ode to joy", "Twinkle, twinkle",
]

const sent = { chimes: [{ id: 0, name: "Sent", notes: ["c", "d"] }] }
const link = `#clock=${Buffer.from(JSON.stringify(sent)).toString("base64url")}`

// This runs in the tab, before the page. `stale` stands for all that a crash left in localStorage,
// and then the disk is slow too: the first database takes over a second to open.
function openAt(fragment, stale) {
  if (stale) {
    localStorage.clear()
    Object.assign(localStorage, stale)
    indexedDB.open = (...args) => {
      delete indexedDB.open
      const request = indexedDB.open(...args)
      request.addEventListener("success", event => {
        event.stopImmediatePropagation()
        setTimeout(() => request.dispatchEvent(new Event("success")), 1500)
      }, { once: true })

      return request
    }
  }

  history.replaceState(null, "", `/${fragment}`)
}

// So do these three, once the page is there.
async function namesAfter(...labels) {
  for (const label of labels) await click(label)
  await pause(200)
  return texts(".chimes strong")
}

const readQuestion = () => waitFor(() => texts("dialog h2")[0], { seconds: 10 })
const waitForFirst = name => waitFor(() => texts(".chimes strong")[0] === name, { seconds: 10 })

// Chromium writes the nursery to localStorage after five seconds, and holds the new name back.
async function renameInNursery(visit) {
  const inTab = await visit(openAt, "")
  await inTab(namesAfter, "Start from", "The nursery wing")
  await sleep(8000)
  await inTab(() => rename("Mine"))
  await sleep(10_000)
}

async function agree(visit) {
  const inTab = await visit(openAt, link)
  assert.equal(await inTab(readQuestion), "Open the chimes in this link?")
  assert.deepEqual(await inTab(namesAfter, "Open them"), ["Sent"])
  assert.deepEqual(await inTab(namesAfter, "Undo"), mine)
}

await withSite(process.env.SITE, renameInNursery, agree)

// A crash can leave any earlier save, or none. The link is asked about whichever it is.
for (const left of ["nothing", "the link's own chimes", "an example", "an earlier name"]) {
  const saves = { nothing: {} }
  async function write(visit) {
    const inTab = await visit(openAt, link)
    const note = async label => saves[label] = await inTab(() => ({ ...localStorage }))
    await inTab(waitForFirst, "Sent")
    await note("the link's own chimes")
    await inTab(namesAfter, "Start from", "The nursery wing", "Open them")
    await note("an example")
    await inTab(() => rename("First thought"))
    await note("an earlier name")
    await inTab(() => rename("Mine"))
    await sleep(3000)
  }

  async function decline(visit) {
    const inTab = await visit(openAt, link, saves[left])
    assert.equal(await inTab(readQuestion), "Open the chimes in this link?", `it left ${left}`)
    await inTab(waitForFirst, "Mine")
    assert.deepEqual(await inTab(namesAfter, "Keep mine"), mine, `it left ${left}`)
  }

  await withSite(process.env.SITE, write, decline)
}

console.log("ok: a link is asked about after a crash")
