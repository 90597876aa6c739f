#!/usr/bin/env node
// Kills the browser a little after a chime is changed, and looks for the change when it's reopened.
import assert from "node:assert/strict"
import { setTimeout as sleep } from "node:timers/promises"
import { withSite } from "./chromium.mjs"

// Chromium writes a page's first change to localStorage after five seconds, and then holds later
// ones back for up to a minute.
async function renameTwice(visit) {
  const inTab = await visit()
  for (const name of ["First thought", "Second thought"]) {
    await inTab(name => rename(name), name)
    await sleep(7000)
  }
}

async function findTheLaterName(visit) {
  const inTab = await visit()
  const name = await inTab(async () => {
    await waitFor(() => nameField()?.value === "Second thought", { seconds: 10 })
    return nameField().value
  })

  assert.equal(name, "Second thought")
}

await withSite(process.env.SITE, renameTwice, findTheLaterName)
console.log("ok: a change outlasts a crash")
