import ./fixtures { arm, figure }

test "a rig's area has room for every pose" {
  var rig = figure()
  expect Area.for_rig(rig) == Area { left: -1, top: 0, width: 6, height: 3 }
  rig.add_pose("Reach", 0)
  rig.move(arm, :shift(Point(0, -4)), :one_pose(1))
  expect Area.for_rig(rig) == Area { left: -1, top: -3, width: 6, height: 6 }
}

test "the pixel under a pointer allows for the bars beside a centered picture" {
  area = Area { left: -2, top: 5, width: 4, height: 4 }
  box = PointerEvent { width: 80.0, height: 40.0 }
  expect area.pixel_under(PointerEvent { ..box, x: 20.0, y: 0.0 }) == Point(-2, 5)
  expect area.pixel_under(PointerEvent { ..box, x: 19.0, y: 39.0 }) == Point(-3, 8)
  expect area.pixel_under(kept_in_box(PointerEvent { ..box, x: -500.0, y: 15.0 })) == Point(-4, 6)
}

type Cells = Int where 1 <= it <= 32
type Offset = Int where -999 <= it <= 999

test "a pointer is over the pixel that would be drawn there, inside the box or out" (
  width: Cells,
  height: Cells,
  scale: Cells,
  bar: u8,
  is_bar_above: Bool,
  x: Offset,
  y: Offset,
) {
  (left_bar, top_bar) = if is_bar_above { (0, Int(bar)) } else { (Int(bar), 0) }
  pointer = PointerEvent {
    x: F64(left_bar + x) + 0.5,
    y: F64(top_bar + y) + 0.5,
    width: F64(width * scale + 2 * left_bar),
    height: F64(height * scale + 2 * top_bar),
  }

  expect Area { left: 3, top: -7, width, height }.pixel_under(pointer)
    == Point(3 + x.floor_div(scale), -7 + y.floor_div(scale))
}
