// Plays cases on the built site, and counts the white patches that each one leaves.
import { withChromium } from "./chromium.mjs"

// This runs in the page. As in a page test, time passes only in `wait`, at four frames a second.
function addSteps() {
  localStorage.clear()  // The tabs share it.

  let now = 0, lastId = 0, frames = new Map()
  window.requestAnimationFrame = callback => (frames.set(++lastId, callback), lastId)
  window.cancelAnimationFrame = id => frames.delete(id)
  Object.defineProperty(Event.prototype, "timeStamp", { get: () => now })

  const settle = () => new Promise(resolve => setTimeout(resolve))
  const find = selector => document.querySelector(selector)
  const send = event => find("#hold").dispatchEvent(event)
  const options = { bubbles: true, cancelable: true }

  Object.assign(window, {
    async wait(milliseconds) {
      for (let left = milliseconds; left > 0; left--) {
        if (++now % 250 != 0) continue
        await settle()
        const due = frames
        frames = new Map()
        for (const callback of due.values()) callback(now)
        await settle()
      }
    },
    async load() {
      while (!find(".notice .primary")) await settle()
    },
    async begin() {
      find(".notice .primary").click()
      await wait(500)
    },
    click: () => find("#hold").click(),
    mouseClick: () => send(new PointerEvent("click", { ...options, detail: 1 })),
    pointer: way => send(new PointerEvent(`pointer${way}`, { ...options, pointerId: 1 })),
    key(way, key, details) {
      const code = key == " " ? "Space" : key
      send(new KeyboardEvent(`key${way}`, { ...options, key, code, ...details }))
    },
    takeBack: () => find("#take-back").click(),
    pause: () => find("[aria-label=Pause]").click(),
    showsHawk: () => find(".hawk-view") != null,
    whiteCount: () => parseInt(find("#white-count").textContent),
  })
}

// Gives `work` a function that opens a tab whose page has those steps.
export function withSteps(work, { flags, prelude = "" } = {}) {
  return withChromium(`(${addSteps})(); ${prelude}`, work, flags)
}

// Prints how a case went. Its faults are in words.
export function report(title, faults) {
  console.log(faults.length == 0 ? `ok: ${title}` : `FAILED, with ${faults.join(", ")}: ${title}`)
  if (faults.length > 0) process.exitCode = 1
}

function playInPage(tab, steps, ...items) {
  return tab.run(`(${steps})(...${JSON.stringify(items)})`)
}

// Each case has a title, the white patches that she should have three seconds after its steps, and
// those steps, which `play` takes in a new autumn. By default they're a function that runs in the
// page, and is given the rest of the case's items.
export async function runCases(cases, play = playInPage) {
  await withSteps(async openTab => {
    for (const [title, expected, ...steps] of cases) {
      const tab = await openTab()
      await tab.run("load().then(begin)")
      await play(tab, ...steps)
      const count = await tab.run("wait(3000).then(whiteCount)")
      await tab.close()
      report(title, count == expected ? [] : [`${count} white`])
    }
  })
}
