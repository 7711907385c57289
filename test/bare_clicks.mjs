#!/usr/bin/env node
// A screen reader or voice control sends a bare click, whose count is 0. Some send a press with it.
// A page test's clicks all have a count, so these are sent to the built site.
import { withChromium } from "./support/chromium.mjs"

// This runs in the page. As in a page test, time passes only in `wait`, at four frames a second.
function addSteps() {
  let now = 0, lastId = 0, frames = new Map()
  window.requestAnimationFrame = callback => (frames.set(++lastId, callback), lastId)
  window.cancelAnimationFrame = id => frames.delete(id)
  Object.defineProperty(Event.prototype, "timeStamp", { get: () => now })

  const settle = () => new Promise(resolve => setTimeout(resolve))
  const find = selector => document.querySelector(selector)
  const send = event => find("#hold").dispatchEvent(event)
  const options = { bubbles: true, cancelable: true }

  Object.assign(window, {
    async wait(milliseconds) {
      for (let left = milliseconds; left > 0; left--) {
        if (++now % 250 != 0) continue
        await settle()
        const due = frames
        frames = new Map()
        for (const callback of due.values()) callback(now)
        await settle()
      }
    },
    async load() {
      while (!find(".notice .primary")) await settle()
    },
    async begin() {
      find(".notice .primary").click()
      await wait(500)
    },
    click: () => find("#hold").click(),
    mouseClick: () => send(new PointerEvent("click", { ...options, detail: 1 })),
    pointer: way => send(new PointerEvent(`pointer${way}`, { ...options, pointerId: 1 })),
    key: (way, key) => send(new KeyboardEvent(`key${way}`, { ...options, key })),
    pause: () => find("[aria-label=Pause]").click(),
    showsHawk: () => find(".hawk-view") != null,
    whiteCount: () => parseInt(find("#white-count").textContent),
  })
}

// Each case has the white patches that she should have three seconds after its steps.
const cases = [
  ["a bare click turns one patch", 1, () => click()],
  ["five quick bare clicks turn five", 5, async () => {
    for (let i = 0; i < 5; i++) { click(); await wait(50) }
  }],
  ["a flood of bare clicks grows at the usual pace", 7, () => {
    for (let i = 0; i < 1000; i++) click()
  }],
  ["a press that comes with a bare click turns one patch", 1, () => {
    pointer("down"); pointer("up"); click()
  }],
  ["five presses with their bare clicks turn five", 5, () => {
    for (let i = 0; i < 5; i++) { pointer("down"); pointer("up"); click() }
  }],
  ["the click may lag behind a slow press", 1, async () => {
    pointer("down"); await wait(300); pointer("up"); await wait(100); click()
  }],
  ["Enter may come with a bare click", 1, () => { key("down", "Enter"); click(); key("up", "Enter") }],
  ["Space may come with a bare click", 1, () => { key("down", " "); key("up", " "); click() }],
  ["a press has only one click", 2, () => { pointer("down"); pointer("up"); click(); click() }],
  ["a bare click counts straight after a mouse's own click", 2, () => {
    pointer("down"); pointer("up"); mouseClick(); click()
  }],
  ["a bare click counts a while after a press that had none", 2, async () => {
    pointer("down"); pointer("up"); await wait(101); click()
  }],
  ["a bare click counts if a screen reader lets only its key's release through", 1, () => {
    key("up", "Enter"); click()
  }],
  ["a pause drops the bare clicks that are waiting", 0, async () => {
    click(); click(); pause(); await wait(250); await begin()
  }],
  ["a bare click does nothing during a hawk's view", 0, async () => {
    while (!showsHawk()) await wait(250)
    click()
    while (showsHawk()) await wait(250)
  }],
]

await withChromium(`(${addSteps})()`, async runInNewTab => {
  for (const [title, expected, steps] of cases) {
    const count = await runInNewTab(
      `load().then(begin).then(${steps}).then(() => wait(3000)).then(whiteCount)`,
    )
    console.log(count == expected ? `ok: ${title}` : `FAILED, with ${count} white: ${title}`)
    if (count != expected) process.exitCode = 1
  }
})
