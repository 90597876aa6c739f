#!/usr/bin/env node
// Gives the browser's own Undo command, as its menus do, which no page test can.
import assert from "node:assert/strict"
import { withSite } from "./chromium.mjs"

const [room, notes, time] = [".room input", ".notes input", "[type=time]"]
const enter = { key: "Enter" }
const backspace = { key: "Backspace", windowsVirtualKeyCode: 8 }

async function typeOver(inTab, selector, text) {
  await inTab(async selector => {
    const field = await waitFor(() => document.querySelector(selector))
    field.focus()
    field.select()
  }, selector)

  await inTab.type(text)
}

// Gives how many chimes there then are, and what's in the field.
async function undo(inTab, selector) {
  await inTab.sendKey({ commands: ["undo"] })
  return inTab(async selector => {
    await pause(200)
    return [texts(".chimes li").length, document.querySelector(selector).value]
  }, selector)
}

// The castle, with two changes to undo: a room of 45, and then a ninth chime.
async function openChanged(visit) {
  const inTab = await visit()
  await typeOver(inTab, room, "45")
  await inTab.sendKey(enter)
  await inTab(async () => {
    await click("Add a chime")
    await waitFor(() => document.activeElement === nameField())
  })

  return inTab
}

async function itTakesBackTheLastChange(inTab) {
  assert.deepEqual(await undo(inTab, room), [8, "45"])
  assert.deepEqual(await inTab(() => texts(".fit")), ["The chimes fit, with 6 steps spare."])
}

async function itFirstTakesBackTypingThatChangedNothing(inTab) {
  await typeOver(inTab, notes, "X")
  assert.deepEqual(await undo(inTab, notes), [9, ""])
  await typeOver(inTab, room, "33")
  assert.deepEqual(await undo(inTab, room), [9, "45"])
  assert.deepEqual(await undo(inTab, room), [8, "45"])
}

// The browser keeps no history for a time field, so the command never goes there.
async function itPassesOverHalfATime(inTab) {
  await inTab(selector => document.querySelector(selector).focus(), time)
  await inTab.sendKey(backspace)
  assert.deepEqual(await undo(inTab, time), [8, "06:30"])
}

for (const check of [
  itTakesBackTheLastChange,
  itFirstTakesBackTypingThatChangedNothing,
  itPassesOverHalfATime,
]) {
  await withSite(process.env.SITE, async visit => check(await openChanged(visit)))
  console.log(`ok: ${check.name}`)
}
