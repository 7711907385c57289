#!/usr/bin/env node
// The molt can't be undone, so it has to stop when a key comes up, even if the browser reports that
// oddly or not at all. A page test's keys are always reported plainly, so these go to the built site.
import { runCases } from "./support/cases.mjs"

// This runs in the page. It holds a key for a second, and a modifier goes down before or after it.
// As on a Mac, Option turns Space into a no-break space, and Command hides other keys' releases.
async function holdWith(code, modifier, when) {
  const flag = { Shift: "shiftKey", Control: "ctrlKey", Alt: "altKey", Meta: "metaKey" }[modifier]
  const name = isModified => code != "Space" ? code : isModified && modifier == "Alt" ? "\u00a0" : " "
  const pressModifier = () => key("down", modifier, { [flag]: true })

  if (when == "before") pressModifier()
  key("down", name(when == "before"), { code, [flag]: when == "before" })
  await wait(1000)
  if (when == "after") pressModifier()
  if (modifier != "Meta") key("up", name(true), { code, [flag]: true })
  key("up", modifier)
}

// So does this. The browser takes the keyboard away after a second, and the key comes up unheard.
async function holdUntil(name, event) {
  key("down", name)
  await wait(1000)
  const target = event == "blur" ? window : document.querySelector("#hill")
  target.dispatchEvent(new Event(event, { bubbles: true, cancelable: true }))
}

// A second's hold turns two patches. A shortcut isn't a press, and turns none.
const cases = []
for (const [code, name] of [["Space", " "], ["Enter", "Enter"]]) {
  for (const modifier of ["Shift", "Control", "Alt", "Meta"]) {
    for (const when of ["before", "after"]) {
      const isShortcut = when == "before" && modifier != "Shift"
      const title = `${modifier} goes down ${when} ${code}`
      cases.push([title, isShortcut ? 0 : 2, holdWith, code, modifier, when])
    }
  }

  for (const event of ["blur", "contextmenu", "dragstart"]) {
    cases.push([`${code} comes up unheard after a ${event}`, 2, holdUntil, name, event])
  }
}

await runCases([
  ...cases,
  ["one Enter key doesn't let go of the other", 5, async () => {
    key("down", "Enter")
    key("down", "Enter", { code: "NumpadEnter" })
    key("up", "Enter")
    await wait(2000)
    key("up", "Enter", { code: "NumpadEnter" })
  }],
  ["a long touch on the button asks for a menu, and goes on molting", 5, async () => {
    pointer("down")
    await wait(1000)
    const request = new MouseEvent("contextmenu", { bubbles: true, cancelable: true })
    if (document.querySelector("#hold").dispatchEvent(request)) throw new Error("the menu opened")
    await wait(1000)
    pointer("up")
  }],
])
