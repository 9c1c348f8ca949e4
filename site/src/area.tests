import ./fixtures { arm, figure }

test "a rig's area has room for every pose" {
  var rig = figure()
  expect Area.for_rig(rig) == Area { left: -1, top: 0, width: 6, height: 3 }
  rig.add_pose("Reach", 0)
  rig.move(arm, :shift(Point(0, -4)), :one_pose(1))
  expect Area.for_rig(rig) == Area { left: -1, top: -3, width: 6, height: 6 }
}
