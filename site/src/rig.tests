import ./fixtures { arm, body, figure, drawn, hat, tip_of, tool }
import ./geometry { Mirror }

fn pivots(rig: Rig, pose: Size = 0) -> List<(Int, Int)> {
  [body, arm, tool, hat].map(id => (rig.frame(id, pose).origin.x, rig.frame(id, pose).origin.y))
}

test "each pivot sits on its parent's attachment point" {
  expect pivots(figure()) == [(0, 0), (2, 1), (4, 1), (0, 0)]
}

test "a branch is painted after its parent, and before its later siblings" {
  expect figure().paint_order(0) == [body, arm, tool, hat]
  expect figure().lineage(tool) == [tool, arm, body]
}

test "a saved tree with a loop, a missing parent or a missing point isn't read" {
  saved = json.encode(figure())
  expect json.try_decode<Rig>(saved) == figure()

  joint = each(`"parent":3,"anchor":1`, `"parent":9,"anchor":1`, `"parent":1,"anchor":7`)
  expect json.try_decode<Rig>(saved.replace(`"parent":1,"anchor":1`, joint)) is none
}

test "a flip, a turn or a shift takes the branch along, and leaves the rest" {
  var rig = figure()
  rig.move(arm, :flip_x, :every_pose)
  expect pivots(rig) == [(0, 0), (2, 1), (0, 1), (0, 0)]
  rig.move(arm, :turn, :every_pose)
  expect pivots(rig) == [(0, 0), (2, 1), (2, -1), (0, 0)]
  rig.move(body, :shift(Point(10, 20)), :every_pose)
  expect pivots(rig) == [(10, 20), (12, 21), (12, 19), (10, 20)]
}

test "each pose can have a motion of its own, or none" {
  var rig = figure()
  for name in ["Still", "Lower"] { rig.add_pose(name, 0) }
  mirror = Mirror { direction: :left_to_right, first: 2, last: 5 }
  rig.move_each(arm, [Motion.reflect(mirror), none, Motion.shift(Point(0, 1))])
  expect pivots(rig, pose: 0) == [(0, 0), (5, 1), (3, 1), (0, 0)]
  expect pivots(rig, pose: 1) == pivots(figure())
  expect pivots(rig, pose: 2) == [(0, 0), (2, 2), (4, 2), (0, 0)]
}

test "right is the screen's right, even under a mirrored parent" {
  var rig = figure()
  rig.move(body, :flip_x, :every_pose)
  rig.move(arm, :shift(Point(1, 0)), :every_pose)
  expect pivots(rig) == [(0, 0), (-1, 1), (-3, 1), (0, 0)]
}

test "a part that's behind its parent takes its branch with it" {
  var rig = figure()
  rig.set_behind(arm, true, :every_pose)
  expect rig.paint_order(0) == [arm, tool, body, hat]
  rig.set_behind(tool, true, :every_pose)
  expect rig.paint_order(0) == [tool, arm, body, hat]
}

test "a part that's rehung stays put, and then follows its new parent" {
  var rig = figure()
  rig.move(hat, :turn, :every_pose)
  rig.hang_held_in_front(arm, tip_of(hat))
  expect pivots(rig) == [(0, 0), (2, 1), (4, 1), (0, 0)]
  expect rig.lineage(tool) == [tool, arm, hat, body]

  rig.move(hat, :shift(Point(0, -5)), :every_pose)
  expect pivots(rig) == [(0, 0), (2, -4), (4, -4), (0, -5)]
  rig.snap(arm, :every_pose)
  expect pivots(rig) == [(0, 0), (1, -5), (1, -3), (0, -5)]
}

test "a part can't hang from itself or its own branch" {
  var rig = figure()
  expect rig.hang_held_in_front(body, tip_of(each(body, arm, tool))) fails Refusal.inside_itself
  expect rig == figure()
}

test "siblings can be put in another order" {
  var rig = figure()
  rig.place_before(hat, arm)
  expect rig.paint_order(0) == [body, hat, arm, tool]
  rig.place_before(hat, none)
  expect rig.paint_order(0) == [body, arm, tool, hat]
}

test "a new pose is a copy, which then moves by itself" {
  var rig = figure()
  rig.add_pose("Point", 0)
  rig.move(arm, :turn, :one_pose(1))
  rig.add_pose("Point again", 1)
  rig.set_behind(hat, true, :one_pose(2))
  expect [0, 1, 2].map(pose => pivots(rig, pose: pose)[2]) == [(4, 1), (2, 3), (2, 3)]
  expect [0, 1, 2].map(pose => rig.paint_order(pose)[0]) == [body, body, hat]

  rig.remove_pose(1)
  expect rig.poses == ["Rest", "Point again"] and rig.paint_order(1)[0] == hat
  rig.remove_pose(0)
  expect rig.remove_pose(0) fails Refusal.last_pose
}

test "moving an attachment point moves what hangs from it, and it can't be taken away" {
  var rig = figure()
  longer = drawn("Arm", "Bia", "1222", tip: Point(4, 0))
  rig.set_art(arm, longer)
  expect pivots(rig)[2] == (6, 1)
  expect rig.set_art(arm, Art { ..longer, anchors: Map() }) fails Refusal.anchor_in_use
}

test "a removed part takes its branch, and its id isn't used again" {
  var rig = figure()
  rig.remove_branch(arm)
  expect rig.paint_order(0) == [body, hat]
  rig.remove_branch(hat)
  expect rig.add(drawn("Cap", "Eva", "1"), none) == 5
}

test "a rehung part goes in front of its new siblings, whatever its old place" {
  var rig = figure()
  rig.place_before(hat, arm)
  rig.place_before(tool, none)
  rig.hang_held_in_front(tool, tip_of(body))
  expect rig.children(body) == [hat, arm, tool]
}

test "siblings that a file gives the same number go by age, whichever it lists first" {
  rig = figure()
  var parts = Map<PartId, Part>()
  for id in [hat, tool, arm, body] { parts[id] = Part { ..rig.parts[id], order: 7 } }
  expect Rig { ..rig, parts }.paint_order(0) == [body, arm, tool, hat]
}

test "a part that's behind its parent is behind its new one" {
  var rig = figure()
  rig.add_pose("Other", 0)
  rig.set_behind(tool, true, :one_pose(1))
  rig.hang_held_in_front(tool, tip_of(hat))
  expect rig.paint_order(0) == [body, arm, hat, tool]
  expect rig.paint_order(1) == [body, arm, tool, hat]
}
