import ./fixtures { arm, body, figure, hat, tool }

fn pivots(rig: Rig, pose: Size = 0) -> List<(Int, Int)> {
  [body, arm, tool, hat].map(id => (rig.frame(id, pose).origin.x, rig.frame(id, pose).origin.y))
}

test "each pivot sits on its parent's attachment point" {
  expect pivots(figure()) == [(0, 0), (2, 1), (4, 1), (0, 0)]
}

test "a branch is painted after its parent, and before its later siblings" {
  expect figure().paint_order(0) == [body, arm, tool, hat]
  expect figure().lineage(tool) == [tool, arm, body]
}

test "a saved tree with a loop, a missing parent or a missing point isn't read" {
  saved = json.encode(figure())
  expect json.try_decode<Rig>(saved) == figure()

  joint = each(`"parent":3,"anchor":1`, `"parent":9,"anchor":1`, `"parent":1,"anchor":7`)
  expect json.try_decode<Rig>(saved.replace(`"parent":1,"anchor":1`, joint)) is none
}
