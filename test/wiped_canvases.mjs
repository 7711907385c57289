#!/usr/bin/env node
// A browser may wipe any of a page's canvases, on the screen or off it, and give them back in any
// order. Whichever it does, on whichever screen, every picture has to look as it did.
import { report } from "./support/cases.mjs"
import { changed, withPictures } from "./support/pictures.mjs"

// This runs in the page. It gives the pictures after each of several wipes.
async function wipeInTurn(seed) {
  const below = limit => (seed = seed * 48271 % 2147483647) % limit
  const onScreen = () => [...document.querySelectorAll("canvas")]

  // These are the canvases that the next frame is copied from.
  async function offScreen() {
    const pens = CanvasRenderingContext2D.prototype, drawImage = pens.drawImage, sources = new Set()
    pens.drawImage = function (source, ...box) { sources.add(source); drawImage.call(this, source, ...box) }
    await wait(250)
    pens.drawImage = drawImage
    return [...sources]
  }

  async function wipe(canvases) {
    for (const canvas of canvases) {
      canvas.getContext("2d").reset()
      canvas.dispatchEvent(new Event("contextlost"))
    }

    // What's drawn on a canvas before it's given back is lost too.
    while (canvases.length > 0) {
      if (below(10) == 0) await wait(250)
      const [canvas] = canvases.splice(below(canvases.length), 1)
      canvas.getContext("2d").reset()
      canvas.dispatchEvent(new Event("contextrestored"))
    }

    await wait(750)
    return pictures()
  }

  const after = []
  for (const canvas of onScreen()) after.push(await wipe([canvas]))
  after.push(await wipe((await offScreen()).filter(() => below(2) == 0)))
  after.push(await wipe([...onScreen(), ...await offScreen()]))
  return after
}

// Each of these runs in the page, and goes on from the one before.
const screens = {
  "the welcome": () => load(),
  "a hawk's view": async () => {
    await begin()
    key("down", " ")
    while (!showsHawk()) await wait(250)
    pause()
  },
  "a diary entry": () => press(".diary li button"),
  "the trial": async () => { await press("dialog button"); await press("#try") },
  "the ending": async () => {
    await press("dialog footer button")
    await begin()
    while (!document.querySelector(".ending")) await wait(250)
  },
  "another hillside": () => press(".ending button:not(.primary)"),
}

await withPictures(async openTab => {
  const tab = await openTab()
  await tab.resize(568, 320)  // A small window is quicker to paint.
  for (const [i, [screen, steps]] of Object.entries(screens).entries()) {
    const before = await tab.run(`(${steps})().then(() => wait(750)).then(pictures)`)
    const after = await tab.run(`(${wipeInTurn})(${i + 1})`)
    report(`the pictures come back on ${screen}`, [...new Set(after.flatMap(each => changed(before, each)))])
  }
})
