#!/usr/bin/env node
// A screen reader or voice control sends a bare click, whose count is 0. Some send a press with it.
// A page test's clicks all have a count, so these are sent to the built site.
import { runCases } from "./support/cases.mjs"

await runCases([
  ["a bare click turns one patch", 1, () => click()],
  ["five quick bare clicks turn five", 5, async () => {
    for (let i = 0; i < 5; i++) { click(); await wait(50) }
  }],
  ["a flood of bare clicks grows at the usual pace", 7, () => {
    for (let i = 0; i < 1000; i++) click()
  }],
  ["a press that comes with a bare click turns one patch", 1, () => {
    pointer("down"); pointer("up"); click()
  }],
  ["five presses with their bare clicks turn five", 5, () => {
    for (let i = 0; i < 5; i++) { pointer("down"); pointer("up"); click() }
  }],
  ["the click may lag behind a slow press", 1, async () => {
    pointer("down"); await wait(300); pointer("up"); await wait(100); click()
  }],
  ["Enter may come with a bare click", 1, () => { key("down", "Enter"); click(); key("up", "Enter") }],
  ["Space may come with a bare click", 1, () => { key("down", " "); key("up", " "); click() }],
  ["a press has only one click", 2, () => { pointer("down"); pointer("up"); click(); click() }],
  ["a bare click counts straight after a mouse's own click", 2, () => {
    pointer("down"); pointer("up"); mouseClick(); click()
  }],
  ["a bare click counts a while after a press that had none", 2, async () => {
    pointer("down"); pointer("up"); await wait(101); click()
  }],
  ["a bare click counts if a screen reader lets only its key's release through", 1, () => {
    key("up", "Enter"); click()
  }],
  ["a bare click can be taken back", 2, async () => {
    click(); click(); click(); await wait(250); takeBack()
  }],
  ["a press and its bare click are taken back as one tap", 1, async () => {
    for (let i = 0; i < 3; i++) { pointer("down"); pointer("up"); click() }
    await wait(250); takeBack(); takeBack()
  }],
  ["the late click of a press that's been taken back adds nothing", 0, async () => {
    pointer("down"); await wait(200); pointer("up"); await wait(50); takeBack(); click()
  }],
  ["a flood of bare clicks can be taken back one by one", 3, async () => {
    for (let i = 0; i < 1000; i++) click()
    await wait(250)
    for (let i = 0; i < 997; i++) takeBack()
  }],
  ["a pause drops the bare clicks that are waiting", 0, async () => {
    click(); click(); pause(); await wait(250); await begin()
  }],
  ["a bare click does nothing during a hawk's view", 0, async () => {
    while (!showsHawk()) await wait(250)
    click()
    while (showsHawk()) await wait(250)
  }],
])
