import browser
import ./art/scene { Scenery }
import ./rules/season { Season }

fn paint(canvas: HTMLCanvasElement) {
  pen = canvas.get_context("2d") else return
  season = Season(1)
  Scenery(season).draw(pen, season, 120)
}

view Page() {
  <main>
    <canvas
      width="1200"
      height="700"
      role="img"
      aria-label="The hillside"
      on.mount={paint(element)}
    ></canvas>
  </main>
}
