// One walk through the page's screens, with a hare who turns white at once and is caught.

// Each of these runs in the page, and goes on from the one before.
const screens = {
  "the welcome": () => load(),
  "a hawk's view": async () => {
    await begin()
    key("down", " ")
    while (!showsHawk()) await wait(250)
    pause()
  },
  "the pause": async () => { await press(".hawk-view button"); pause() },
  "a diary entry": () => press(".diary li button"),
  "the trial": async () => { await press("dialog button"); await press("#try") },
  "play": async () => { await press("dialog footer button"); await begin() },
  "the next hawk": async () => { while (!showsHawk()) await wait(250) },
  "the ending": async () => { while (!document.querySelector(".ending")) await wait(250) },
  "another hillside": () => press(".ending button:not(.primary)"),
}

// Walks as far as the last of `stops`, and calls `visit` at each of them. The window starts out
// small, which is quicker to paint.
export async function walk(tab, stops, visit) {
  const names = Object.keys(screens), unknown = stops.find(stop => !names.includes(stop))
  if (unknown) throw new Error(`no screen is called "${unknown}"`)

  await tab.resize(568, 320)
  for (const name of names.slice(0, names.indexOf(stops.at(-1)) + 1)) {
    await tab.run(`(${screens[name]})()`)
    if (stops.includes(name)) await visit(name)
  }
}
