// Traces the edge of the snow by marching squares, through the same spots that hawks look at.
import ../rules/hillside { Hillside, Spot, columns, rows, spacing }
import ../rules/weather { Depth }
import ./point { Point, at }

// A spot, or a point just off the grid. Those are always bare, so that every outline closes.
data Node { column: Int, row: Int }

// Where an outline passes between two neighbors.
data Crossing { snowy: Node, bare: Node }

// How much snow a node has to spare. It's negative where the ground is bare, and never zero.
fn surplus(hillside: Hillside, depth: Depth, node: Node) -> F64 {
  if not (0 <= node.column < columns and 0 <= node.row < rows) { return -0.1 }
  F64(depth - hillside.settling_depth(Spot { column: node.column, row: node.row })) + 0.5
}

// For each crossing, the one that the outline goes to next.
fn link_crossings(hillside: Hillside, depth: Depth) -> Map<Crossing, Crossing> {
  var links = Map<Crossing, Crossing>()
  for row in -1..rows {
    for column in -1..columns {
      corners = [
        Node { column, row },
        Node { column: column + 1, row },
        Node { column: column + 1, row: row + 1 },
        Node { column, row: row + 1 },
      ]
      link_square(edit links, corners, corners.map(node => surplus(hillside, depth, node) > 0.0))
    }
  }

  links
}

// Going clockwise round a square, the outline cuts off each run of bare corners.
fn link_square(edit links: Map<Crossing, Crossing>, corners: [Node], are_snowy: [Bool]) {
  for i in 0..4 {
    if not are_snowy[i] or are_snowy[(i + 1) % 4] { continue }
    var next = i + 2
    while not are_snowy[next % 4] { next += 1 }
    links[Crossing { snowy: corners[i], bare: corners[(i + 1) % 4] }] = Crossing {
      snowy: corners[next % 4],
      bare: corners[(next - 1) % 4],
    }
  }
}

fn locate(hillside: Hillside, depth: Depth, crossing: Crossing) -> Point {
  above = surplus(hillside, depth, crossing.snowy)
  below = surplus(hillside, depth, crossing.bare)
  position(crossing.snowy).moved_to(position(crossing.bare), above / (above - below))
}

fn position(node: Node) -> Point { at(F64(node.column * spacing), F64(node.row * spacing)) }

// The outline of each field of snow, and of each bare hole in one.
pub fn outlines(hillside: Hillside, depth: Depth) -> List<List<Point>> {
  var links = link_crossings(hillside, depth), found = List<List<Point>>()
  for start in links.keys() {
    var outline = List<Point>(), crossing = start
    while links.swap_remove(crossing) is some(next) {
      outline.push(locate(hillside, depth, crossing))
      crossing = next
    }

    if not outline.is_empty() { found.push(outline) }
  }

  found
}
