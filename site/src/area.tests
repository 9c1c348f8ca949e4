import ./fixtures { arm, figure }

test "a rig's area has room for every pose" {
  var rig = figure()
  expect Area.for_rig(rig) == Area { left: -1, top: 0, width: 6, height: 3 }
  rig.add_pose("Reach", 0)
  rig.move(arm, :shift(Point(0, -4)), :one_pose(1))
  expect Area.for_rig(rig) == Area { left: -1, top: -3, width: 6, height: 6 }
}

test "the pixel under a pointer allows for the bars beside a centered picture" {
  area = Area { left: -2, top: 5, width: 4, height: 4 }
  box = PointerEvent { width: 80.0, height: 40.0 }
  expect area.pixel_under(PointerEvent { ..box, x: 20.0, y: 0.0 }) == Point(-2, 5)
  expect area.pixel_under(PointerEvent { ..box, x: 19.0, y: 39.0 }) == Point(-3, 8)
  expect area.pixel_under(PointerEvent { ..box, x: -500.0, y: 15.0 }) == Point(-4, 6)
}
