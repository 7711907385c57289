#!/usr/bin/env node
// The game has to go on when the browser can't make a sound. A page test's browser always can.
import { runCases } from "./support/cases.mjs"

await runCases([
  ["she molts when the browser refuses to start its audio", 1, () => {
    window.AudioContext = function () { throw new DOMException("refused", "NotSupportedError") }
    click()
  }],
])
