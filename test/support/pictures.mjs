// Reads back the page's pictures, to tell whether they still look as they did.
import { withSteps } from "./cases.mjs"

// This runs in the page.
function addPictureSteps() {
  // The clouds hang still for someone who asks for less motion.
  const realMatchMedia = matchMedia
  window.matchMedia = query => realMatchMedia(query.includes("reduced-motion: reduce") ? "all" : query)

  Object.assign(window, {
    async press(selector) {
      document.querySelector(selector).click()
      await wait(250)
    },
    // Each picture on the page, shrunk to 32 pixels square.
    pictures: () => [...document.querySelectorAll("canvas")].map(canvas => {
      const pen = new OffscreenCanvas(32, 32).getContext("2d", { willReadFrequently: true })
      pen.imageSmoothingQuality = "high"
      pen.drawImage(canvas, 0, 0, 32, 32)
      const name = canvas.id || canvas.ariaLabel || canvas.parentElement.querySelector("strong").innerText
      return { name, pixels: [...pen.getImageData(0, 0, 32, 32).data] }
    }),
  })
}

export function withPictures(work, flags) {
  return withSteps(work, { flags, prelude: `(${addPictureSteps})()` })
}

// Names the pictures that have changed. A GPU and a processor round a little differently.
export function changed(before, after) {
  const isSame = (old, i) => old.pixels.every((value, at) => Math.abs(value - after[i]?.pixels[at]) <= 8)
  return before.filter((old, i) => !isSame(old, i)).map(old => `"${old.name}" changed`)
}
