#!/usr/bin/env node
// A browser may refuse to copy the link. A page test's browser never does.
import { report, withSteps } from "./support/cases.mjs"

// This runs in the page, and gives the message that follows.
async function copyInVain() {
  navigator.clipboard.writeText = () => Promise.reject(new DOMException("refused", "NotAllowedError"))
  document.querySelector("#share").click()
  await wait(500)
  return document.querySelector(".toast")?.innerText ?? "no message"
}

await withSteps(async openTab => {
  const tab = await openTab()
  const message = await tab.run(`load().then(${copyInVain})`)
  const isRight = message.startsWith("The link couldn't be copied, but it's in the address bar.\n")
  report("a link that can't be copied is said to be in the address bar", isRight ? [] : [message])
})
