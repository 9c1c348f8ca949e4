// Why two rigs that have the same tree agree on its branches, and on which part is in front.
part of rig

pub spec fn have_same_parents(a: Rig, b: Rig) -> Bool {
  every id: PartId {
    a.parts.get(id)?.joint?.parent == b.parts.get(id)?.joint?.parent
  }
}

pub proof fn branches_alike(a: Rig, b: Rig, id: PartId) {
  require have_same_parents(a, b)
  decreases a.parts.get(id)?.depth else 0
  claim every top: PartId { in_branch(a, id, top) == in_branch(b, id, top) }

  if a.parts.get(id)?.joint is some(joint) { branches_alike(a, b, joint.parent) }
}

// Whether a pose of `a` and a pose of `b` agree on all that `is_under` looks at.
pub spec fn are_layered_alike(a: Rig, in_a: Size, b: Rig, in_b: Size) -> Bool {
  (every id: PartId { a.parts.has(id) == b.parts.has(id) }) and every id, was in a.parts {
    b.parts.get(id) is some(now)
      and now.joint == was.joint
      and now.depth == was.depth
      and now.order == was.order
      and is_behind(now, in_b) == is_behind(was, in_a)
  }
}

pub proof fn stacks_alike(a: Rig, in_a: Size, b: Rig, in_b: Size, low: PartId, high: PartId) {
  require are_layered_alike(a, in_a, b, in_b)
  decreases (a.parts.get(low)?.depth else 0) + (a.parts.get(high)?.depth else 0)
  claim is_under(a, in_a, low, high) == is_under(b, in_b, low, high)

  (first, second) = (a.parts.get(low)?.joint, a.parts.get(high)?.joint)
  if first is some(one) { stacks_alike(a, in_a, b, in_b, one.parent, high) }
  if second is some(other) { stacks_alike(a, in_a, b, in_b, low, other.parent) }
  if first is some(one) and second is some(other) {
    stacks_alike(a, in_a, b, in_b, one.parent, other.parent)
  }
}
