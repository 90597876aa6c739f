#!/usr/bin/env node
// Asks the built site for the sheets of ten full chimes, and has the browser refuse to copy.
import assert from "node:assert/strict"
import { withSite } from "./chromium.mjs"

// Any two of these overlap by 7, 5, 3 or 1 notes, so they go round in 90, 92, 94 or 96 steps, and
// take 97 in a line. A room of 95 makes the search try every order, and find none.
const refrain = ["c", "g", "c", "g", "c", "g", "c"]
const middles = ["d", "e"].flatMap(first => ["d", "e", "f", "a", "b"].map(next => [first, next]))
const chimes = middles.map((middle, id) => (
  { id, name: `Chime ${id + 1}`, notes: [...refrain, ...middle, ...refrain] }
))

// This runs in the tab, before the page.
function fitClipboard(score, isAllowed) {
  if (score) saveAsEarlierBuild(score)
  document.execCommand = () => false
  navigator.clipboard.writeText = async text => {
    if (!isAllowed) throw new DOMException("Write permission denied.", "NotAllowedError")
    window.copied = text
  }
}

// So does this, once the page is there.
async function pressCopy(label = "Copy pinning sheet") {
  const copy = await waitFor(() => button(label))
  const began = performance.now()
  copy.click()
  const took = performance.now() - began
  const toast = await waitFor(() => document.querySelector(".toast"))
  return { took, said: toast.textContent.replace(/×$/, ""), copied: window.copied }
}

// And this, which has the clipboard leave each press unanswered, as a slow one would.
async function pressTwiceMore() {
  let writes = 0
  navigator.clipboard.writeText = () => new Promise(() => writes++)
  for (const ms of [100, 400]) {
    button("Copy pinning sheet").click()
    await pause(ms)
  }

  return writes
}

function expectPlays(sheet, room) {
  const [heading, ...lines] = sheet.split("\n")
  assert.equal(heading, `Barrel: ${room} steps`)
  const pins = Array(room).fill("rest")
  for (const [row, bell] of ["c", "d", "e", "f", "g", "a", "b", "high_c"].entries()) {
    for (const step of lines[row].match(/\d+/g) ?? []) pins[step - 1] = bell
  }

  const played = lines.slice(8).map(line => {
    const [start, length] = line.match(/start (\d+), length (\d+)$/).slice(1).map(Number)
    return Array.from({ length }, (_, at) => pins[(start - 1 + at) % room])
  })

  assert.equal(pins.length, room)
  assert.deepEqual(played, chimes.map(chime => chime.notes))
  assert.equal(pins.findLastIndex(pin => pin !== "rest") + 1, Math.min(room, 97))
}

await withSite(process.env.SITE, async visit => {
  async function ask(room, isAllowed = true) {
    const seen = await (await visit(fitClipboard, { chimes, room }, isAllowed))(pressCopy)
    console.log(`a room of ${room} took ${seen.took | 0} ms: ${seen.said}`)
    return seen
  }

  for (const room of [96, 160]) expectPlays((await ask(room)).copied, room)

  const impossible = await ask(95)
  assert.match(impossible.said, /no barrel of exactly 95 steps can play them/)
  assert.equal(impossible.copied, undefined)

  assert.match((await ask(90, false)).said, /^This browser wouldn’t copy the pinning sheet\./)

  const inTab = await visit(fitClipboard, { chimes }, true)
  await inTab(pressCopy)
  assert.equal(await inTab(pressTwiceMore), 2, "a press isn't dropped while another waits")
})

await withSite(process.env.SITE, async visit => {
  const openCastle = () => visit(fitClipboard, null, false)
  const linking = await openCastle()
  assert.equal((await linking(pressCopy, "Copy link")).said, "This browser wouldn’t copy the link.")

  const inTab = await openCastle()
  await inTab(async () => (await waitFor(() => document.querySelector(".room input"))).focus())
  await inTab.type("lots")
  assert.equal(
    (await inTab(pressCopy)).said,
    "This browser wouldn’t copy the pinning sheet. The room that you typed was refused.",
  )
})

console.log("ok: the fullest clock's sheets play, and a refusal is explained")
