import ../rules/season { Season }

test "the outlines enclose exactly the spots that a hawk takes for snow" {
  hillside = Season(3).hillside
  depth = each(0, 40, 130, 210, 300)
  found = outlines(hillside, depth)
  for row in 0..rows by 2 {
    for column in 0..columns by 3 {
      crossed = found.count(outline => position(Node { column, row }).is_inside(outline))
      expect (crossed % 2 == 1) == hillside.is_snowy(Spot { column, row }, depth)
    }
  }
}
