#!/usr/bin/env node
// Listens to the built site. Chromium renders the page's own audio graph into a recording, and this
// measures the samples that would have reached the loudspeaker.
import assert from "node:assert/strict"
import { withSite } from "./chromium.mjs"

const rate = 48_000

// This runs in the tab, before the page. It takes over the clock that frames and sound go by, so a
// busy machine makes the same recording as an idle one. A real device's clock moves on a buffer at
// a time, which is `tickMs`, and a real page gets to each frame up to `busyMs` after its time.
function fitRecorder(chimes, rate, seconds, { tickMs = 1, busyMs = 0 } = {}) {
  saveAsEarlierBuild({ chimes })
  let now = 0, lateness = 0, frames = new Map(), nextId = 1, recorder
  let outage = null, missedMs = 0
  window.requestAnimationFrame = callback => (frames.set(nextId, callback), nextId++)
  window.cancelAnimationFrame = id => frames.delete(id)

  // As in the strictest browsers, it's silent until it has been resumed.
  window.AudioContext = class extends OfflineAudioContext {
    constructor() {
      super(1, rate * seconds, rate)
      recorder = this
    }
    get currentTime() { return Math.floor((now + lateness - missedMs) / tickMs) * tickMs / 1000 }
    get state() { return outage?.state ?? (this.isResumed ? "running" : "suspended") }
    async resume() {
      await outage?.promise
      this.isResumed = true
    }
  }

  // The browser holds the sound back, as it does for a phone call, and its clock stands still.
  window.holdSound = state => { outage = { state, ...Promise.withResolvers() } }
  window.releaseSound = async () => {
    outage.resolve()
    outage = null
    await runUntil(now / 1000 + 0.001)
    await settle()
  }

  // A real device can't start a sound in the past, as a recording could.
  const start = AudioBufferSourceNode.prototype.start
  window.struck = []
  AudioBufferSourceNode.prototype.start = function (when = 0) {
    struck.push("C.D.EF.G.A.B"[Math.round(12 * Math.log2(this.playbackRate.value)) % 12])
    start.call(this, Math.max(when, recorder.currentTime))
  }

  const settle = () => new Promise(resolve => {
    const { port1, port2 } = new MessageChannel()
    port1.onmessage = resolve
    port2.postMessage(0)
  })

  window.press = async label => {
    await click(label)
    await settle()
  }

  window.runUntil = async (seconds, frameMs = 23) => {
    while (now < seconds * 1000) {
      const next = Math.min(now + frameMs, seconds * 1000)
      if (outage) missedMs += next - now
      now = next
      lateness = busyMs * (nextId * 0.618 % 1)
      const due = frames
      frames = new Map()
      for (const callback of due.values()) callback(now)
      await settle()
    }
  }

  window.recording = async () => {
    if (!recorder?.isResumed) throw new Error("the loudspeaker was never woken")
    const samples = (await recorder.startRendering()).getChannelData(0)
    const reader = new FileReader()
    reader.readAsDataURL(new Blob([samples]))
    await new Promise(resolve => (reader.onload = resolve))
    return reader.result.split(",")[1]
  }
}

const decoded = text => new Float32Array(new Uint8Array(Buffer.from(text, "base64")).buffer)

const part = (sound, from, to) => sound.slice(Math.round(from * rate), Math.round(to * rate))
const peak = sound => sound.reduce((most, sample) => Math.max(most, Math.abs(sample)), 0)

function strength(sound, frequency) {
  let sine = 0, cosine = 0
  sound.forEach((sample, i) => {
    sine += sample * Math.sin(2 * Math.PI * frequency * i / rate)
    cosine += sample * Math.cos(2 * Math.PI * frequency * i / rate)
  })

  return Math.hypot(sine, cosine)
}

// The strongest frequency from 200 to 2,400 Hz, to within a part in 500.
function pitch(sound) {
  let best = 0, most = 0
  for (let frequency = 200; frequency < 2400; frequency *= 1.002) {
    const found = strength(sound, frequency)
    if (found > most) [best, most] = [frequency, found]
  }

  return best
}

// The milliseconds at which bells are struck. A strike's clang fades at once, so the highest
// frequencies jump even while other bells are still humming.
function onsets(sound) {
  let sharp = sound
  for (let pass = 0; pass < 4; pass++) {
    sharp = sharp.map((sample, i, all) => sample - (all[i - 1] ?? 0))
  }

  const length = sound.length / rate * 1000
  const levels = Array.from({ length }, (_, ms) => peak(part(sharp, ms / 1000, (ms + 1) / 1000)))
  const found = []
  levels.forEach((level, ms) => {
    const before = Math.max(1e-5, ...levels.slice(Math.max(ms - 30, 0), ms))
    if (level > 2 * before && ms > (found.at(-1) ?? -Infinity) + 30) found.push(ms)
  })

  return found
}

async function eachBellIsAudibleAndInTune(visit) {
  const pitches = { C: 523, D: 587, E: 659, F: 698, G: 784, A: 880, B: 988, "C'": 1047 }
  const inTab = await visit(fitRecorder, [{ id: 0, name: "Scale", notes: [] }], rate, 25)
  const sound = decoded(await inTab(async bells => {
    for (const [i, bell] of bells.entries()) {
      await runUntil(1 + 3 * i, 1000)
      await press(`${bell} at note 1`)
    }

    return recording()
  }, Object.keys(pitches)))

  assert.equal(peak(part(sound, 0, 1)), 0, "it's silent until a bell is struck")
  for (const [i, [bell, expected]] of Object.entries(pitches).entries()) {
    const strike = part(sound, 1 + 3 * i, 1.2 + 3 * i)
    assert.ok(peak(strike) > 0.15, `${bell} only reaches ${peak(strike)} of full scale`)
    const heard = pitch(strike)
    assert.ok(Math.abs(heard / expected - 1) < 0.005, `${bell} sounds at ${heard} Hz`)
  }
}

// The ticks are those of buffers of 128, 480 and 960 samples.
async function aTuneKeepsItsRhythm(visit) {
  const notes = ["c", "d", "rest", "e", "f", "g", "rest", "rest", "a"]
  const chimes = [{ id: 0, name: "Tune", notes }]
  const expected = [0, 1, 3, 4, 5, 8].map(step => step * 340)
  for (const tickMs of [128 / 48, 10, 20]) {
    for (const [frameMs, busyMs] of [[23, 0], [16.7, 5], [6.9, 3]]) {
      const inTab = await visit(fitRecorder, chimes, rate, 3.6, { tickMs, busyMs })
      const times = onsets(decoded(await inTab(async frameMs => {
        await press("Ring it")
        await runUntil(3.6, frameMs)
        return recording()
      }, frameMs)))

      const device = `with ticks of ${tickMs} ms and frames of ${frameMs} ms`
      const beats = times.map(time => time - times[0])
      const isEven = beats.every((beat, i) => Math.abs(beat - expected[i]) <= 2)
      assert.ok(beats.length === 6 && isEven, `${device}, the bells come at ${beats} ms`)

      // The first hammer falls 620 ms after the first frame.
      const lag = times[0] - 620 - frameMs
      assert.ok(lag >= 0 && lag <= 80, `${device}, the sound is ${lag} ms behind the hammer`)
    }
  }
}

// When a tune's hammers fall, in seconds from the press that starts it.
const strikeTime = i => 0.643 + 0.34 * i

// A bell that's started while the sound is held back would wait, and all would crash down at once.
// So a tune leaves out the bells that it missed, and only the last press on the grid rings.
async function missedBellsDoNotPileUp(visit) {
  const chimes = [{ id: 0, name: "Scale", notes: ["c", "d", "e", "f", "g", "a", "b"] }]
  for (const state of ["suspended", "interrupted"]) {
    for (const [from, to] of [[0, 1.5], [1.15, 2.5], [0.8, 1.15], [1.85, 3]]) {
      const inTab = await visit(fitRecorder, chimes, rate, 3)
      const heard = await inTab(async (state, from, to) => {
        if (from === 0) holdSound(state)
        await press("Ring it")
        await runUntil(from)
        if (from > 0) holdSound(state)
        await runUntil(to)
        await releaseSound()
        await runUntil(3)
        return struck
      }, state, from, to)

      const expected = [..."CDEFGAB"].filter((_, i) => strikeTime(i) < from || strikeTime(i) > to)
      assert.deepEqual(heard, expected, `${state} from ${from} to ${to} s, it rings ${heard}`)
    }
  }

  const inTab = await visit(fitRecorder, chimes, rate, 3)
  const heard = await inTab(async () => {
    holdSound("interrupted")
    for (const bell of "EFG") await press(`${bell} at note 1`)
    await releaseSound()
    return struck
  })

  assert.deepEqual(heard, ["G"])
}

// Ten chimes each strike one bell sixteen times, at top speed. The strokes of one bell add up in
// phase, and slow frames make several fall together.
async function theBusiestDayDoesNotClip(visit) {
  const scale = ["c", "d", "e", "f", "g", "a", "b", "high_c"]
  for (const [bells, frameMs] of [[scale, 100], [["c"], 16], [["a"], 100]]) {
    const chimes = Array.from({ length: 10 }, (_, id) => (
      { id, name: "Peal", notes: Array(16).fill(bells[id % bells.length]), repeat: "on_the_hour" }
    ))

    const inTab = await visit(fitRecorder, chimes, rate, 25)
    const sound = decoded(await inTab(async frameMs => {
      await press("4×")
      await press("Play the day")
      await runUntil(25, frameMs)
      return recording()
    }, frameMs))

    assert.ok(peak(part(sound, 20, 25)) > 0.15, "the hurried chimes can be heard")
    assert.ok(peak(sound) < 1, `${bells} adds up to ${peak(sound)} of full scale`)
  }
}

const isAsLoud = (sound, usual) => Math.abs(peak(sound) / peak(usual) - 1) < 0.02

// The bell sounds at 0.7 s.
async function muteCutsABellOff(visit) {
  const inTab = await visit(fitRecorder, [{ id: 0, name: "Bell", notes: ["c"] }], rate, 3)
  const sound = decoded(await inTab(async () => {
    for (const [time, label] of [[0, "Ring it"], [0.9, "Mute"], [1.5, "Mute"], [2, "Ring it"]]) {
      await runUntil(time)
      await press(label)
    }

    await runUntil(3)
    return recording()
  }))

  assert.ok(peak(part(sound, 0.7, 0.75)) > 0.15, "the bell is heard before Mute")
  assert.equal(peak(part(sound, 1, 1.5)), 0, "it's silent a tenth of a second after Mute")
  assert.equal(peak(part(sound, 1.5, 2.6)), 0, "it's still silent after unmuting")
  assert.ok(isAsLoud(part(sound, 2.6, 3), part(sound, 0, 0.9)), "the next bell is as loud")
}

// A bell is handed to the browser some 55 ms before it sounds, so Mute is tried all through that
// time, for the second bell. However soon it ends, only the bells struck after that are heard.
async function muteSilencesAnyMomentOfADay(visit) {
  const chimes = [{ id: 0, name: "Scale", notes: ["c", "d", "e", "f", "g"], time: 6 * 60 }]
  const record = async presses => {
    const inTab = await visit(fitRecorder, chimes, rate, 2.3)
    return decoded(await inTab(async presses => {
      await press("Play the day")
      for (const time of presses) {
        await runUntil(time)
        await press("Mute")
      }

      await runUntil(2.3)
      return recording()
    }, presses))
  }

  const usual = await record([])
  assert.equal(onsets(usual).length, 5)
  for (const presses of [[0.97, 1.2], [1, 1.01], [1.03, 1.4], [1.06, 1.3], [0.5, 0.8, 1.1, 1.9]]) {
    const sound = await record(presses)
    const [muted, unmuted] = presses.slice(-2)
    const later = onsets(usual).filter((_, i) => strikeTime(i) > unmuted)
    const next = later[0] / 1000
    const when = `with Mute pressed at ${presses} s`
    assert.equal(peak(part(sound, muted + 0.1, next - 0.002)), 0, `${when}, a bell goes on`)
    assert.deepEqual(onsets(sound).filter(ms => ms > muted * 1000 + 100), later, when)
    assert.ok(isAsLoud(part(sound, next, next + 0.2), part(usual, 0, 0.9)), `${when}, it's quieter`)
  }
}

// While the browser holds the sound back, a ringing bell waits, and so does a press on the grid.
// Neither comes back after Mute, whether the hold began before it or just after.
async function muteSilencesWhatWasHeldBack(visit) {
  const chimes = [{ id: 0, name: "Bell", notes: ["c"] }]
  for (const steps of [
    ["hold", "Mute"],
    ["Mute", "hold"],
    ["hold", "E at note 1", "Mute"],
    ["hold", "G at note 1", "Mute", "Mute"],
  ]) {
    const inTab = await visit(fitRecorder, chimes, rate, 2)
    const [heldAt, recorded] = await inTab(async steps => {
      await press("Ring it")
      for (const [i, step] of steps.entries()) {
        await runUntil(1 + i / 200)
        await (step === "hold" ? holdSound("interrupted") : press(step))
      }

      // The page's timers go by the real clock.
      await pause(100)
      await runUntil(1.2)
      await releaseSound()
      return [1 + steps.indexOf("hold") / 200, await recording()]
    }, steps)

    // The recording leaves out the time for which it was held.
    const sound = decoded(recorded)
    assert.ok(peak(part(sound, 0.9, 1)) > 0.1, "a bell was ringing")
    assert.equal(peak(part(sound, heldAt, 2)), 0, `after ${steps}, a sound comes back`)
  }
}

// Each check has a profile of its own, where no saved change hides the chimes that it's given.
for (const check of [
  eachBellIsAudibleAndInTune,
  aTuneKeepsItsRhythm,
  missedBellsDoNotPileUp,
  theBusiestDayDoesNotClip,
  muteCutsABellOff,
  muteSilencesAnyMomentOfADay,
  muteSilencesWhatWasHeldBack,
]) {
  await withSite(process.env.SITE, check)
  console.log(`ok: ${check.name}`)
}
