#!/usr/bin/env node
// A browser sends pointerup only when a mouse's last button comes up. A page test's mouse holds just
// one button, so these are played on the built site.
import { report, runCases, withSteps } from "./support/cases.mjs"
import { mouseFor } from "./support/mouse.mjs"
import { randomFrom } from "./support/random.mjs"

// A step is a button that goes down or up, or else a number of milliseconds to wait.
async function playWithMouse(tab, steps) {
  const mouse = await mouseFor(tab)
  for (const step of steps) {
    const [way, button] = `${step}`.split(" ")
    await (button ? mouse[way](button) : tab.run(`wait(${step})`))
  }
}

await runCases([
  ...["right", "middle"].map(other => [
    `the left button is let go while the ${other} is down`, 1,
    ["down left", 500, `down ${other}`, "up left", 2000, `up ${other}`],
  ]),
  ["a right click doesn't end a hold", 5, ["down left", 1100, "down right", "up right", 1100, "up left"]],
  ["the right button doesn't molt", 0, ["down right", 1000, "up right"]],
], playWithMouse)

// Presses, lets go and moves at random. She should be molting just when the left button is down, and
// went down by itself on the molt button. A step outlasts a tap's patch, and a run ends before a hawk.
async function wander(tab, below) {
  const buttons = ["left", "right", "middle"], mouse = await mouseFor(tab), steps = []
  let isOver = true, isHeld = false
  while (steps.length < 28) {
    const isIdle = !buttons.some(mouse.isDown)
    const choices = isIdle ? (isOver ? ["left", "left", "left", ...buttons] : ["move"]) : [...buttons, "move"]
    const choice = choices[below(choices.length)]
    if (choice == "move") {
      isOver = !isOver
      steps.push(isOver ? "move on" : "move off")
      await mouse.moveTo(isOver ? "#hold" : "#hill")
    } else {
      const way = mouse.isDown(choice) ? "up" : "down"
      if (choice == "left") isHeld = isIdle
      steps.push(`${way} ${choice}`)
      await mouse[way](choice)
    }

    // A right click that's off the button may open the browser's menu, which pauses.
    if (await tab.run(`wait(500).then(() => document.querySelector(".paused") != null)`)) {
      isHeld = false
      await tab.run("begin()")
    }

    const isMolting = await tab.run(`document.querySelector("#hold").matches(".held")`)
    if (isMolting != isHeld) return [`${isMolting ? "a" : "no"} molt after "${steps.join(", ")}"`]
  }

  return []
}

await withSteps(async openTab => {
  for (let run = 1; run <= 12; run++) {
    const tab = await openTab()
    await tab.run("load().then(begin)")
    const faults = await wander(tab, randomFrom(run * 7919))
    report(`she molts only while the left button holds her, in run ${run}`, faults)
    await tab.close()
  }
})
