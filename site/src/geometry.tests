const start = Frame { origin: Point(10, 5) }

test "a flip mirrors about the center's own column or row" {
  expect Motion.flip_x.apply(start, Point(8, 0)).place(Point(1, 2)) == Point(5, 7)
  expect Motion.flip_y.apply(start, Point(8, 0)).place(Point(1, 2)) == Point(11, -7)
}

test "a reflection swaps its two columns or rows, even if its middle is between pixels" {
  across = Motion.reflect(Mirror { direction: :left_to_right, first: 11, last: 14 })
  down = Motion.reflect(Mirror { direction: :top_to_bottom, first: -3, last: 7 })
  expect across.apply(start, start.origin).place(Point(1, 2)) == Point(14, 7)
  expect down.apply(start, start.origin).place(Point(1, 2)) == Point(11, -3)
}

test "a turn is clockwise, so what pointed right points down" {
  expect Motion.turn.apply(start, start.origin).place(Point(3, 0)) == Point(10, 8)
}

test "a child of a mirrored parent is mirrored, and is on its other side" {
  parent = Motion.flip_x.apply(start, start.origin)
  child = parent.nest(Frame { origin: Point(4, 1) })
  expect child.origin == Point(6, 6) and child.place(Point(1, 0)) == Point(5, 6)
}
