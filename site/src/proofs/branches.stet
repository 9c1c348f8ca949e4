// Why listing a branch gives each of its parts once, in the tree's order.
part of rig

pub proof fn in_parents_branch(rig: Rig, id: PartId, child: PartId, parent: PartId) {
  require is_child(rig, child, parent) and in_branch(rig, id, child)

  claim in_branch(rig, id, parent)
}

proof fn branches_go_as_siblings(
  rig: Rig,
  top: PartId,
  first: PartId,
  second: PartId,
  a: PartId,
  b: PartId,
) {
  require is_child(rig, first, top) and is_child(rig, second, top)
  require is_listed_before(rig, first, second)
  require in_branch(rig, a, first) and in_branch(rig, b, second)
  claim may_precede(rig, a, b)
}

proof fn next_branch_comes_after(
  rig: Rig,
  top: PartId,
  children: [PartId],
  at: Size,
  ids: [PartId],
  below: [PartId],
) {
  require at < children.size and every child in children { is_child(rig, child, top) }
  require every i in 0..at { is_listed_before(rig, children[i], children[at]) }
  require every id: PartId {
    ids.has(id) == (id == top or in_branches(rig, id, children[..at]))
  }

  require every id: PartId { below.has(id) == in_branch(rig, id, children[at]) }
  require is_in_tree_order(rig, ids) and is_in_tree_order(rig, below)
  claim every id: PartId {
    (ids + below).has(id) == (id == top or in_branches(rig, id, children[..at + 1]))
  }

  claim is_in_tree_order(rig, ids + below)

  prove every a in ids {
    every b in below { may_precede(rig, a, b) }
  } by {
    if a != top {
      branches_go_as_siblings(rig, top, top_of(rig, children[..at], a), children[at], a, b)
    }
  }
}

proof fn branch_is_top_and_children(rig: Rig, top: PartId, children: [PartId]) {
  require every id: PartId { children.has(id) == is_child(rig, id, top) }
  claim every id: PartId {
    in_branch(rig, id, top) == (id == top or in_branches(rig, id, children))
  }

  prove every id: PartId {
    in_branch(rig, id, top) == (id == top or in_branches(rig, id, children))
  } by {
    if in_branches(rig, id, children) {
      in_parents_branch(rig, id, top_of(rig, children, id), top)
    } else {
      prove not (children.has(child_toward(rig, top, id))
        and in_branch(rig, id, child_toward(rig, top, id)))
    }
  }
}
