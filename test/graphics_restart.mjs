#!/usr/bin/env node
// A browser wipes every canvas when it restarts its graphics. A page test can't make it do that.
import { report } from "./support/cases.mjs"
import { changed, withPictures } from "./support/pictures.mjs"
import { walk } from "./support/screens.mjs"

// These have the graphics process draw the canvases, on a GPU that's in software.
const flags = [
  "--enable-gpu", "--use-angle=swiftshader", "--enable-unsafe-swiftshader", "--ignore-gpu-blocklist",
  "--enable-gpu-rasterization",
]

const stops = ["the pause", "a diary entry", "the trial", "play", "the next hawk"]

async function restartGraphics(tab) {
  await tab.run(`window.restored = Promise.all([...document.querySelectorAll("canvas")].map(canvas => {
    return new Promise(resolve => canvas.addEventListener("contextrestored", resolve))
  })); 0`)
  await tab.send("Browser.crashGpuProcess")
  await tab.run(`new Promise((resolve, reject) => {
    restored.then(resolve)
    setTimeout(() => reject(new Error("the graphics didn't restart")), 30000)
  })`)
}

// Gives the pictures and the words at each stop.
async function play(restartsAt) {
  const seen = {}
  await withPictures(async openTab => {
    const tab = await openTab()
    await walk(tab, stops, async stop => {
      await tab.resize(1280, 800)
      if (restartsAt.includes(stop)) await restartGraphics(tab)
      seen[stop] = await tab.run("wait(750).then(() => [pictures(), document.body.innerText])")
    })
  }, flags)
  return seen
}

// After a third restart, Chromium would stop using the GPU.
const plans = [["the pause", "the trial"], ["a diary entry", "play"]]
const [usual, ...restarted] = await Promise.all([[], ...plans].map(play))
for (const [i, restartsAt] of plans.entries()) {
  for (const [stop, [pictures, words]] of Object.entries(restarted[i])) {
    const faults = changed(usual[stop][0], pictures).concat(words == usual[stop][1] ? [] : ["other words"])
    report(`${stop} is as usual, with restarts during ${restartsAt.join(" and ")}`, faults)
  }
}
