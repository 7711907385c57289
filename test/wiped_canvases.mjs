#!/usr/bin/env node
// A browser may wipe any of a page's canvases, on the screen or off it, and give them back in any
// order. Whichever it does, on whichever screen, every picture has to look as it did.
import { report } from "./support/cases.mjs"
import { changed, withPictures } from "./support/pictures.mjs"
import { randomFrom } from "./support/random.mjs"
import { walk } from "./support/screens.mjs"

// This runs in the page. It gives the pictures after each of several wipes.
async function wipeInTurn(below) {
  const onScreen = () => [...document.querySelectorAll("canvas")]

  // These are the canvases that the next frame is copied from.
  async function offScreen() {
    const pens = CanvasRenderingContext2D.prototype, drawImage = pens.drawImage, sources = new Set()
    pens.drawImage = function (source, ...box) { sources.add(source); drawImage.call(this, source, ...box) }
    await wait(250)
    pens.drawImage = drawImage
    return [...sources]
  }

  async function wipe(canvases) {
    for (const canvas of canvases) {
      canvas.getContext("2d").reset()
      canvas.dispatchEvent(new Event("contextlost"))
    }

    // What's drawn on a canvas before it's given back is lost too.
    while (canvases.length > 0) {
      if (below(10) == 0) await wait(250)
      const [canvas] = canvases.splice(below(canvases.length), 1)
      canvas.getContext("2d").reset()
      canvas.dispatchEvent(new Event("contextrestored"))
    }

    await wait(750)
    return pictures()
  }

  const after = []
  for (const canvas of onScreen()) after.push(await wipe([canvas]))
  after.push(await wipe((await offScreen()).filter(() => below(2) == 0)))
  after.push(await wipe([...onScreen(), ...await offScreen()]))
  return after
}

// Nothing moves on these, so their pictures can be compared from one wipe to the next.
const stops = [
  "the welcome", "a hawk's view", "a diary entry", "the trial", "the ending", "another hillside",
]

await withPictures(async openTab => {
  const tab = await openTab()
  await walk(tab, stops, async stop => {
    const before = await tab.run("wait(750).then(pictures)")
    const after = await tab.run(`(${wipeInTurn})((${randomFrom})(${stops.indexOf(stop) + 1}))`)
    report(`the pictures come back on ${stop}`, [...new Set(after.flatMap(each => changed(before, each)))])
  })
})
