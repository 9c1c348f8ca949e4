// Why listing a branch gives each of its parts once, in the tree's order.
part of rig

pub proof fn in_parents_branch(rig: Rig, id: PartId, child: PartId, parent: PartId) {
  require is_child(rig, child, parent) and in_branch(rig, id, child)

  claim in_branch(rig, id, parent)

  branch_is_on_one_side(rig, 0, parent, child, id)
}

proof fn siblings_share_no_part(rig: Rig, parent: PartId, a: PartId, b: PartId, id: PartId) {
  require is_child(rig, a, parent) and is_child(rig, b, parent) and a != b
  decreases rig.parts.get(id)?.depth else 0
  claim not (in_branch(rig, id, a) and in_branch(rig, id, b))

  if rig.parts.get(id)?.joint is some(joint) {
    siblings_share_no_part(rig, parent, a, b, joint.parent)
  }
}

proof fn branches_go_as_siblings(
  rig: Rig,
  top: PartId,
  first: PartId,
  second: PartId,
  a: PartId,
  b: PartId,
) {
  require is_child(rig, first, top) and is_child(rig, second, top)
  require is_listed_before(rig, first, second)
  require in_branch(rig, a, first) and in_branch(rig, b, second)
  claim may_precede(rig, a, b)

  siblings_share_no_part(rig, top, first, second, a)
  if rig.parts[a].joint is some(joint) {
    siblings_share_no_part(rig, top, first, second, joint.parent)
  }
}

proof fn next_branch_comes_after(
  rig: Rig,
  top: PartId,
  children: [PartId],
  at: Size,
  ids: [PartId],
  below: [PartId],
) {
  require at < children.size and every child in children { is_child(rig, child, top) }
  require every i in 0..at { is_listed_before(rig, children[i], children[at]) }
  require every id: PartId {
    ids.has(id) == (id == top or in_branches(rig, id, children[..at]))
  }

  require every id: PartId { below.has(id) == in_branch(rig, id, children[at]) }
  require is_in_tree_order(rig, ids) and is_in_tree_order(rig, below)
  claim every id: PartId {
    (ids + below).has(id) == (id == top or in_branches(rig, id, children[..at + 1]))
  }

  claim is_in_tree_order(rig, ids + below)

  prove every a in ids {
    every b in below { may_precede(rig, a, b) }
  } by {
    prove ids.has(a) and below.has(b)
    if a != top {
      branches_go_as_siblings(rig, top, top_of(rig, children[..at], a), children[at], a, b)
    }
  }
}

proof fn branch_is_top_and_children(rig: Rig, top: PartId, children: [PartId]) {
  require every id: PartId { children.has(id) == is_child(rig, id, top) }
  claim every id: PartId {
    in_branch(rig, id, top) == (id == top or in_branches(rig, id, children))
  }

  prove every id: PartId {
    in_branch(rig, id, top) == (id == top or in_branches(rig, id, children))
  } by {
    if in_branches(rig, id, children) {
      in_parents_branch(rig, id, top_of(rig, children, id), top)
    } else {
      prove not (children.has(child_toward(rig, top, id))
        and in_branch(rig, id, child_toward(rig, top, id)))
    }
  }
}
