#!/usr/bin/env node
// A browser sends pointerup only when a mouse's last button comes up. A page test's mouse holds just
// one button, so these are played on the built site.
import { report, withSteps } from "./support/cases.mjs"
import { mouseFor } from "./support/mouse.mjs"

// Each case has a title, the white patches that she ends with, and its steps. A number is a wait.
const cases = [
  ...["right", "middle"].map(other => [
    `the left button is let go while the ${other} is down`, 1,
    ["down left", 500, `down ${other}`, "up left", 2000, `up ${other}`],
  ]),
  ["a right click doesn't end a hold", 5, ["down left", 1100, "down right", "up right", 1100, "up left"]],
  ["the right button doesn't molt", 0, ["down right", 1000, "up right"]],
]

await withSteps(async openTab => {
  for (const [title, expected, steps] of cases) {
    const tab = await openTab()
    await tab.run("load().then(begin)")
    const mouse = await mouseFor(tab)
    for (const step of [...steps, 3000]) {
      const [way, button] = `${step}`.split(" ")
      await (button ? mouse[way](button) : tab.run(`wait(${step})`))
    }

    const count = await tab.run("whiteCount()")
    await tab.close()
    report(title, count == expected ? [] : [`${count} white`])
  }
})
