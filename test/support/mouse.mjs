// A mouse with all its buttons, whose events Chromium makes as it would a real one's.
const bits = { left: 1, right: 2, middle: 4 }

// The mouse starts over the molt button.
export async function mouseFor(tab) {
  const middleOf = selector => tab.run(`{
    const box = document.querySelector("${selector}").getBoundingClientRect();
    ({ x: box.x + box.width / 2, y: box.y + box.height / 2 })
  }`)

  let buttons = 0, point = await middleOf("#hold")
  const send = (type, button) => {
    const clickCount = type == "mouseMoved" ? 0 : 1
    return tab.send("Input.dispatchMouseEvent", { type, button, buttons, clickCount, ...point })
  }

  const isDown = button => (buttons & bits[button]) != 0
  await send("mouseMoved", "none")
  return {
    isDown,
    down(button) { buttons |= bits[button]; return send("mousePressed", button) },
    up(button) { buttons &= ~bits[button]; return send("mouseReleased", button) },
    async moveTo(selector) {
      point = await middleOf(selector)
      await send("mouseMoved", Object.keys(bits).find(isDown) ?? "none")
    },
  }
}
