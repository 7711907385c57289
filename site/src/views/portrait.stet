// A picture of the hare by herself, in any coat.
import browser
import ../rules/coat { Coat }
import ./painting { Easel, Painting }

pub view Portrait(coat: Coat, ...canvas) {
  fn paint(easel: Easel) {
    easel.pen.reset()
    easel.pen.set_transform(1.7, 0, 0, 1.7, 122, 132)
    easel.scenery.hare.draw(easel.pen, coat)
  }

  <Painting subject={coat} width="260" height="204" on.paint={paint(value)} .../>
}
