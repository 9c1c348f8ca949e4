// The inductions behind the claims in rig.stet. Each goes from a part up to its root.
part of rig

proof fn children_move_too(motion: Motion, outer: Exact, inner: Exact, center: Exact) {
  claim nested(moved(motion, outer, center), inner) == moved(motion, nested(outer, inner), center)
}

proof fn branch_follows(a: Rig, b: Rig, id: PartId, motion: Motion?, other: PartId, pose: Size) {
  require differ_only_in_frames(a, b, id) and a.parts.has(other) and pose < a.poses.size
  require nested(mounted(a, a.parts[id].joint, pose), exactly(b.parts[id].stances[pose].frame))
    == if motion is some(made) {
      moved(made, stands(a, id, pose), stands(a, id, pose))
    } else {
      stands(a, id, pose)
    }

  decreases a.parts[other].depth
  claim follows(a, b, id, motion, other, pose)

  part = a.parts[other]
  if part.joint is some(joint) {
    branch_follows(a, b, id, motion, joint.parent, pose)
    if motion is some(made) {
      center = stands(a, id, pose)
      children_move_too(made, stands(a, joint.parent, pose), reach(a, joint), center)
      children_move_too(made, mounted(a, joint, pose), exactly(part.stances[pose].frame), center)
    }
  }
}

pub proof fn same_place_same_stance(a: Rig, b: Rig, id: PartId, pose: Size) {
  require differ_only_in_frames(a, b, id) and pose < a.poses.size
  require mounted(a, a.parts[id].joint, pose) == mounted(b, a.parts[id].joint, pose)
  require stands(a, id, pose) == stands(b, id, pose)
  claim a.parts[id].stances[pose] == b.parts[id].stances[pose]
}

proof fn same_stances_same_rig(a: Rig, b: Rig, id: PartId) {
  require differ_only_in_frames(a, b, id)
  require every pose in 0..a.poses.size { b.parts[id].stances[pose] == a.parts[id].stances[pose] }
  claim identical(a, b)

  proof maps_go_by_entries()
}

spec fn is_at_depth(
  rig: Rig,
  parts: Map<PartId, Part>,
  id: PartId,
  top: PartId,
  depth: Size,
) -> Bool {
  was = rig.parts.get(id) else return false
  now = parts.get(id) else return false
  change = if in_branch(rig, id, top) { depth - (rig.parts.get(top)?.depth else 0) } else { 0 }
  now.depth == was.depth + change and identical(now, Part { ..was, depth: now.depth })
}

spec fn are_distinct(ids: [PartId]) -> Bool {
  every j in 0..ids.size {
    every i in 0..j { ids[i] != ids[j] }
  }
}

proof fn nothing_shifts(a: Rig, b: Rig, id: PartId, joint: Joint?, other: PartId, pose: Size) {
  require hangs_alike(a, b, id, joint)
    and a.parts.has(id)
    and a.parts.has(other)
    and pose < a.poses.size
  require nested(mounted(a, joint, pose), exactly(b.parts[id].stances[pose].frame))
    == stands(a, id, pose)
  decreases b.parts[other].depth
  claim stands(b, other, pose) == stands(a, other, pose)

  if b.parts[other].joint is some(at) { nothing_shifts(a, b, id, joint, at.parent, pose) }
}

proof fn still_a_tree(
  rig: Rig,
  lifted: Map<PartId, Part>,
  parts: Map<PartId, Part>,
  id: PartId,
  joint: Joint?,
  depth: Size,
  other: PartId,
) {
  require rig.parts.has(id) and rig.parts.has(other) and rig.has_joint(joint)
  require if joint is some(at) {
    not in_branch(rig, at.parent, id) and depth == rig.parts[at.parent].depth + 1
  } else {
    depth == 0
  }

  require every one, _ in rig.parts { is_at_depth(rig, lifted, one, id, depth) }
  require every one: PartId { one == id or identical(parts.get(one), lifted.get(one)) }
  require parts.get(id) is some(now)
    and lifted.get(id) is some(was)
    and identical(now, Part { ..was, joint, stances: now.stances, order: now.order })
  claim parts.get(other) is some(part) and hangs_soundly(parts, part)

  prove is_at_depth(rig, lifted, other, id, depth)
  prove hangs_soundly(rig.parts, rig.parts[other])
}
