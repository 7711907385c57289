#!/usr/bin/env node
// The molt can't be undone, so it has to stop when a key comes up, even if the browser reports that
// oddly or not at all. A page test's keys are always reported plainly, so these go to the built site.
import { runCases } from "./support/cases.mjs"

await runCases([
  ["a Space that comes up under Option, as a no-break space, is let go", 1, () => {
    key("down", " ")
    key("down", "Alt", { altKey: true })
    key("up", "\u00a0", { code: "Space", altKey: true })
  }],
  ["Enter isn't a press under Command, which hides its release", 0, () => {
    key("down", "Meta", { metaKey: true })
    key("down", "Enter", { metaKey: true })
    key("up", "Meta")
  }],
  ["a Space that comes up under the browser's menu doesn't go on molting", 2, async () => {
    key("down", " ")
    await wait(1000)
    document.querySelector("#hill").dispatchEvent(new MouseEvent("contextmenu", { bubbles: true }))
  }],
])
