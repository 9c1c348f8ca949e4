// The inductions behind the claims in rig.stet. Each goes from a part up to its root.
part of rig

spec fn follows(
  a: Rig,
  b: Rig,
  id: PartId,
  motion: Motion,
  scope: Scope,
  other: PartId,
  pose: Size,
) -> Bool {
  was = stands(a, other, pose)
  is_moved = scope.has(pose) and in_branch(a, other, id)
  stands(b, other, pose) == if is_moved { moved(motion, was, stands(a, id, pose)) } else { was }
}

proof fn children_move_too(motion: Motion, outer: Exact, inner: Exact, center: Exact) {
  claim nested(moved(motion, outer, center), inner) == moved(motion, nested(outer, inner), center)
}

proof fn branch_follows(
  a: Rig,
  b: Rig,
  id: PartId,
  motion: Motion,
  scope: Scope,
  other: PartId,
  pose: Size,
) {
  require is_restanced(a, b, id) and a.parts.has(other) and pose < a.poses.size
  require nested(mounted(a, a.parts[id].joint, pose), exactly(b.parts[id].stances[pose].frame))
    == if scope.has(pose) {
      moved(motion, stands(a, id, pose), stands(a, id, pose))
    } else {
      stands(a, id, pose)
    }

  decreases a.parts[other].depth
  claim follows(a, b, id, motion, scope, other, pose)

  part = a.parts[other]
  if part.joint is some(joint) {
    center = stands(a, id, pose)
    branch_follows(a, b, id, motion, scope, joint.parent, pose)
    children_move_too(motion, stands(a, joint.parent, pose), reach(a, joint), center)
    children_move_too(motion, mounted(a, joint, pose), exactly(part.stances[pose].frame), center)
  }
}

proof fn same_place_same_stance(a: Rig, b: Rig, id: PartId, pose: Size) {
  require is_restanced(a, b, id) and pose < a.poses.size
  require mounted(a, a.parts[id].joint, pose) == mounted(b, a.parts[id].joint, pose)
  require stands(a, id, pose) == stands(b, id, pose)
  claim a.parts[id].stances[pose] == b.parts[id].stances[pose]
}

proof fn same_stances_same_rig(a: Rig, b: Rig, id: PartId) {
  require is_restanced(a, b, id)
  require every pose in 0..a.poses.size { b.parts[id].stances[pose] == a.parts[id].stances[pose] }
  claim identical(a, b)

  proof maps_go_by_entries()
  prove a.parts[id].stances == b.parts[id].stances
  prove identical(a.parts[id], b.parts[id])
  prove every i in 0..a.parts.size {
    identical(a.parts.entry_list()[i], b.parts.entry_list()[i])
  } by {
    prove a.parts.keys()[i] == b.parts.keys()[i]
  }

  prove identical(a.parts.entry_list(), b.parts.entry_list())
}
