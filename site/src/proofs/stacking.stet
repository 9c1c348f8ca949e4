// The inductions behind the order of painting.
part of rig

spec fn in_branches(rig: Rig, id: PartId, tops: [PartId]) -> Bool {
  any top in tops { in_branch(rig, id, top) }
}

// The one of `tops` whose branch has `id`. Naming it spares the prover a long search.
spec fn top_of(rig: Rig, tops: [PartId], id: PartId) -> PartId {
  opaque

  claim if in_branches(rig, id, tops) { tops.has(result) and in_branch(rig, id, result) }

  tops.first_where(top => in_branch(rig, id, top)) else id
}

spec fn are_siblings(rig: Rig, ids: [PartId]) -> Bool {
  every a in ids {
    rig.parts.get(a) is some(part) and every b in ids { is_child(rig, b, part.joint?.parent) }
  }
}

// Of any two parts, just one is under the other.
pub proof fn one_is_under(rig: Rig, pose: Size, a: PartId, b: PartId) {
  require rig.parts.has(a) and rig.parts.has(b)
  decreases rig.parts[a].depth + rig.parts[b].depth
  claim is_under(rig, pose, a, b) == (a != b and not is_under(rig, pose, b, a))

  (first, second) = (rig.parts[a], rig.parts[b])
  if first.joint is some(one) { one_is_under(rig, pose, one.parent, b) }
  if second.joint is some(other) { one_is_under(rig, pose, a, other.parent) }
  if first.joint is some(one) and second.joint is some(other) {
    one_is_under(rig, pose, one.parent, other.parent)
  }
}

// A part that's outside a branch is in front of all of it, or behind all of it.
pub proof fn branch_is_painted_whole(rig: Rig, pose: Size, top: PartId, id: PartId, other: PartId) {
  require rig.parts.has(id) and rig.parts.has(other)
  require in_branch(rig, id, top) and not in_branch(rig, other, top)
  decreases rig.parts[id].depth + rig.parts[other].depth
  claim is_under(rig, pose, id, other) == is_under(rig, pose, top, other)

  if id != top and rig.parts[id].joint is some(joint) {
    branch_is_painted_whole(rig, pose, top, joint.parent, other)
    if rig.parts[other].joint is some(above) {
      branch_is_painted_whole(rig, pose, top, id, above.parent)
      branch_is_painted_whole(rig, pose, top, joint.parent, above.parent)
    }
  }
}

proof fn under_a_root(rig: Rig, roots: [PartId], id: PartId) {
  require rig.parts.has(id)
  require every root: PartId { roots.has(root) == is_child(rig, root, none) }
  decreases rig.parts[id].depth
  claim in_branches(rig, id, roots)

  if rig.parts[id].joint is some(joint) { under_a_root(rig, roots, joint.parent) }
}

// The child of `top` whose branch has `id`.
spec fn child_toward(rig: Rig, top: PartId, id: PartId) -> PartId {
  decreases rig.parts.get(id)?.depth else 0
  claim if id != top and in_branch(rig, id, top) {
    is_child(rig, result, top) and in_branch(rig, id, result)
  }

  part = rig.parts.get(id) else return id
  joint = part.joint else return id
  if joint.parent == top { id } else { child_toward(rig, top, joint.parent) }
}

proof fn branch_is_on_one_side(rig: Rig, pose: Size, parent: PartId, child: PartId, id: PartId) {
  require is_child(rig, child, parent) and in_branch(rig, id, child)
  decreases rig.parts.get(id)?.depth else 0
  claim in_branch(rig, id, parent)
  claim is_under(rig, pose, id, parent) == is_behind(rig.parts[child], pose)
  claim is_under(rig, pose, parent, id) != is_behind(rig.parts[child], pose)

  if id != child and rig.parts[id].joint is some(joint) {
    branch_is_on_one_side(rig, pose, parent, child, joint.parent)
  }
}

proof fn branches_stack_as_siblings(
  rig: Rig,
  pose: Size,
  low: PartId,
  high: PartId,
  a: PartId,
  b: PartId,
) {
  require rig.parts.has(low) and is_child(rig, high, rig.parts[low].joint?.parent)
  require is_under(rig, pose, low, high)
  require in_branch(rig, a, low) and in_branch(rig, b, high)
  decreases (rig.parts.get(a)?.depth else 0) + (rig.parts.get(b)?.depth else 0)
  claim is_under(rig, pose, a, b) and a != b

  prove rig.parts[low].depth == rig.parts[high].depth and low != high

  (first, second) = (rig.parts[a], rig.parts[b])
  if first.depth > second.depth and first.joint is some(joint) {
    branches_stack_as_siblings(rig, pose, low, high, joint.parent, b)
  } else if second.depth > first.depth and second.joint is some(joint) {
    branches_stack_as_siblings(rig, pose, low, high, a, joint.parent)
  } else if a != low and first.joint is some(one) and second.joint is some(other) {
    branches_stack_as_siblings(rig, pose, low, high, one.parent, other.parent)
  }
}

proof fn joined_back_to_front(rig: Rig, pose: Size, back: [PartId], front: [PartId]) {
  require is_back_to_front(rig, pose, back) and is_back_to_front(rig, pose, front)
  require every a in back {
    every b in front { is_under(rig, pose, a, b) }
  }

  claim is_back_to_front(rig, pose, back + front)
}

proof fn next_branch_goes_on_top(
  rig: Rig,
  pose: Size,
  tops: [PartId],
  at: Size,
  painted: [PartId],
  branch: [PartId],
) {
  require at < tops.size and are_siblings(rig, tops) and is_back_to_front(rig, pose, tops)
  require every id: PartId { painted.has(id) == in_branches(rig, id, tops[..at]) }
  require every id: PartId { branch.has(id) == in_branch(rig, id, tops[at]) }
  require is_back_to_front(rig, pose, painted) and is_back_to_front(rig, pose, branch)
  claim every id: PartId {
    (painted + branch).has(id) == in_branches(rig, id, tops[..at + 1])
  }

  claim is_back_to_front(rig, pose, painted + branch)

  prove every a in painted {
    every b in branch { is_under(rig, pose, a, b) }
  } by {
    spec low = top_of(rig, tops[..at], a)
    branches_stack_as_siblings(rig, pose, low, tops[at], a, b)
  }
}

proof fn around_their_parent(
  rig: Rig,
  pose: Size,
  id: PartId,
  behind: [PartId],
  in_front: [PartId],
  back: [PartId],
  front: [PartId],
) {
  require rig.parts.has(id)
  require every child: PartId {
    behind.has(child) == (is_child(rig, child, id) and is_behind(rig.parts[child], pose))
  }

  require every child: PartId {
    in_front.has(child) == (is_child(rig, child, id) and not is_behind(rig.parts[child], pose))
  }

  require every other: PartId { back.has(other) == in_branches(rig, other, behind) }
  require every other: PartId { front.has(other) == in_branches(rig, other, in_front) }
  require is_back_to_front(rig, pose, back) and is_back_to_front(rig, pose, front)
  claim every other: PartId {
    (back + [id] + front).has(other) == in_branch(rig, other, id)
  }

  claim is_back_to_front(rig, pose, back + [id] + front)

  prove every a in back { in_branch(rig, a, id) and is_under(rig, pose, a, id) } by {
    prove back.has(a)
    branch_is_on_one_side(rig, pose, id, top_of(rig, behind, a), a)
  }

  prove every b in front { in_branch(rig, b, id) and is_under(rig, pose, id, b) } by {
    prove front.has(b)
    branch_is_on_one_side(rig, pose, id, top_of(rig, in_front, b), b)
  }

  prove every a in back {
    every b in front { is_under(rig, pose, a, b) }
  } by {
    prove back.has(a) and front.has(b)
    branches_stack_as_siblings(rig, pose, top_of(rig, behind, a), top_of(rig, in_front, b), a, b)
  }

  prove every other: PartId {
    if other != id and in_branch(rig, other, id) { back.has(other) or front.has(other) }
  } by {
    spec child = child_toward(rig, id, other)
    prove behind.has(child) or in_front.has(child)
    prove in_branch(rig, other, child)
  }

  joined_back_to_front(rig, pose, back, [id])
  joined_back_to_front(rig, pose, back + [id], front)
}
