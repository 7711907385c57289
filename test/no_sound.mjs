#!/usr/bin/env node
// The game has to go on when the browser can't make a sound. A page test's browser always can.
import { runCases } from "./support/cases.mjs"

// This runs in the page. It turns a patch before the first hawk and another after it, with the audio
// in the given state, and checks whether any note was started.
async function playWith(audio, isHeard) {
  const RealContext = AudioContext, start = OscillatorNode.prototype.start
  let notes = 0
  OscillatorNode.prototype.start = function (time) { notes++; start.call(this, time) }
  if (audio == "turned off") document.querySelector("[aria-label=Sound]").click()
  if (audio == "missing") delete window.AudioContext
  if (audio == "refused") {
    window.AudioContext = function () { throw new DOMException("refused", "NotSupportedError") }
  }
  if (audio == "closed") {
    const context = new RealContext()
    await context.close()
    window.AudioContext = function () { return context }
  }

  click()
  await wait(17000)
  if (!showsHawk()) return
  await wait(3000)
  click()
  if ((notes > 0) != isHeard) throw new Error(`${notes} notes were started with the audio ${audio}`)
}

const states = [
  ["working", true], ["closed", true], ["turned off", false], ["missing", false], ["refused", false],
]

await runCases(states.map(([audio, isHeard]) => {
  return [`play goes on when the audio is ${audio}`, 2, playWith, audio, isHeard]
}))
