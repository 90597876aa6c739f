#!/usr/bin/env node
// Opens a link just after a crash, while the latest chimes are still on their way back.
import assert from "node:assert/strict"
import { setTimeout as sleep } from "node:timers/promises"
import { withSite } from "./chromium.mjs"

const mine = [
  "Mine", "Three blind mice", "Mary's lamb", "London Bridge", "Ode to joy", "Twinkle, twinkle",
]

const sent = { chimes: [{ id: 0, name: "Sent", notes: ["c", "d"] }] }
const link = `#clock=${Buffer.from(JSON.stringify(sent)).toString("base64url")}`

// This runs in the tab, before the page. `stale` stands for all that a crash left in localStorage,
// and then the disk is slow too: the first database takes over a second to open.
function fitHelpers(fragment, stale) {
  if (stale) {
    localStorage.clear()
    Object.assign(localStorage, stale)
    indexedDB.open = (...args) => {
      delete indexedDB.open
      const request = indexedDB.open(...args)
      request.addEventListener("success", event => {
        event.stopImmediatePropagation()
        setTimeout(() => request.dispatchEvent(new Event("success")), 1500)
      }, { once: true })

      return request
    }
  }

  history.replaceState(null, "", `/${fragment}`)
  window.texts = selector => Array.from(document.querySelectorAll(selector), it => it.textContent)
  window.waitFor = async find => {
    for (let tries = 0; tries < 200 && !find(); tries++) {
      await new Promise(resolve => setTimeout(resolve, 50))
    }

    return find()
  }
}

// So do these three, once the page is there.
async function press(...labels) {
  for (const label of labels) {
    const button = await waitFor(() => [...document.querySelectorAll("button, [role=menuitem]")]
      .find(it => (it.ariaLabel ?? it.textContent.trim()) === label && !it.disabled))
    button.click()
  }

  await new Promise(resolve => setTimeout(resolve, 200))
  return texts(".chimes strong")
}

function renameFirst(name) {
  const field = document.getElementById("chime-name")
  field.value = name
  field.dispatchEvent(new InputEvent("input", { bubbles: true }))
}

const readQuestion = () => waitFor(() => texts("dialog h2")[0])

// Chromium writes the nursery to localStorage after five seconds, and holds the new name back.
async function renameInNursery(visit) {
  const inTab = await visit(fitHelpers, "")
  await inTab(press, "Start from", "The nursery wing")
  await sleep(8000)
  await inTab(renameFirst, "Mine")
  await sleep(10_000)
}

async function agree(visit) {
  const inTab = await visit(fitHelpers, link)
  assert.equal(await inTab(readQuestion), "Open the chimes in this link?")
  assert.deepEqual(await inTab(press, "Open them"), ["Sent"])
  assert.deepEqual(await inTab(press, "Undo"), mine)
}

await withSite(process.env.SITE, renameInNursery, agree)

// A crash can leave any earlier save, or none. The link is asked about whichever it is.
for (const left of ["nothing", "the link's own chimes", "an example", "an earlier name"]) {
  const saves = { nothing: {} }
  async function write(visit) {
    const inTab = await visit(fitHelpers, link)
    const note = async label => saves[label] = await inTab(() => ({ ...localStorage }))
    await inTab(() => waitFor(() => texts(".chimes strong")[0] === "Sent"))
    await note("the link's own chimes")
    await inTab(press, "Start from", "The nursery wing", "Open them")
    await note("an example")
    await inTab(renameFirst, "First thought")
    await note("an earlier name")
    await inTab(renameFirst, "Mine")
    await sleep(3000)
  }

  async function decline(visit) {
    const inTab = await visit(fitHelpers, link, saves[left])
    assert.equal(await inTab(readQuestion), "Open the chimes in this link?", `it left ${left}`)
    await inTab(() => waitFor(() => texts(".chimes strong")[0] === "Mine"))
    assert.deepEqual(await inTab(press, "Keep mine"), mine, `it left ${left}`)
  }

  await withSite(process.env.SITE, write, decline)
}

console.log("ok: a link is asked about after a crash")
