// The order in which parts are painted.
part of rig

// Whether `a` is painted before `b`, so that `b` covers it where they meet. A branch is painted as
// a whole, so this climbs the tree until one is the other's child, or the two are siblings.
pub spec fn is_under(rig: Rig, pose: Size, a: PartId, b: PartId) -> Bool {
  decreases (rig.parts.get(a)?.depth else 0) + (rig.parts.get(b)?.depth else 0)

  first = rig.parts.get(a) else return false
  second = rig.parts.get(b) else return false
  if first.depth > second.depth and first.joint is some(joint) {
    if joint.parent == b { is_behind(first, pose) } else { is_under(rig, pose, joint.parent, b) }
  } else if second.depth > first.depth and second.joint is some(joint) {
    if joint.parent == a {
      not is_behind(second, pose)
    } else {
      is_under(rig, pose, a, joint.parent)
    }
  } else if first.joint is some(one)
      and second.joint is some(other)
      and one.parent != other.parent {
    is_under(rig, pose, one.parent, other.parent)
  } else if is_behind(first, pose) != is_behind(second, pose) {
    is_behind(first, pose)
  } else {
    is_listed_before(rig, a, b)
  }
}

// A part that stands on the stage has nothing to be behind.
pub spec fn is_behind(part: Part, pose: Size) -> Bool {
  part.joint is not none and (part.stances.get(pose)?.is_behind else false)
}

pub spec fn is_back_to_front(rig: Rig, pose: Size, ids: [PartId]) -> Bool {
  every j in 0..ids.size {
    every i in 0..j { is_under(rig, pose, ids[i], ids[j]) }
  }
}

// Every part, from the back of the picture to the front. A branch is painted all together.
pub fn Rig.paint_order(self, pose: Size) -> List<PartId> {
  require pose < @poses.size
  claim every id: PartId { result.has(id) == @parts.has(id) }
  claim is_back_to_front(self, pose, result)

  roots = @children(none)
  prove every id, _ in @parts { in_branches(self, id, roots) } by { under_a_root(self, roots, id) }
  @painted_branches(roots, pose)
}

fn Rig.painted_branch(self, id: PartId, pose: Size) -> List<PartId> {
  require @parts.has(id) and pose < @poses.size
  claim every other: PartId { result.has(other) == in_branch(self, other, id) }
  claim is_back_to_front(self, pose, result)

  children = @children(id)
  behind = children.filter(child => @parts[child].stances[pose].is_behind)
  in_front = children.filter(child => not @parts[child].stances[pose].is_behind)
  prove every child: PartId {
    behind.has(child) == (is_child(self, child, id) and is_behind(@parts[child], pose))
  }

  prove every child: PartId {
    in_front.has(child) == (is_child(self, child, id) and not is_behind(@parts[child], pose))
  }

  prove every j in 0..behind.size {
    every i in 0..j { is_listed_before(self, behind[i], behind[j]) }
  }

  prove every j in 0..in_front.size {
    every i in 0..j { is_listed_before(self, in_front[i], in_front[j]) }
  }

  prove is_back_to_front(self, pose, behind)
  prove is_back_to_front(self, pose, in_front)
  (back, front) = (@painted_branches(behind, pose), @painted_branches(in_front, pose))
  proof around_their_parent(self, pose, id, behind, in_front, back, front)
  back + [id] + front
}

// The branches of some siblings, one after another.
fn Rig.painted_branches(self, tops: [PartId], pose: Size) -> List<PartId> {
  require pose < @poses.size
  proved require are_siblings(self, tops) and is_back_to_front(self, pose, tops)
  claim every id: PartId { result.has(id) == in_branches(self, id, tops) }
  claim is_back_to_front(self, pose, result)

  var painted = List<PartId>()
  for at, top in tops {
    // The branches so far are all there.
    invariant every id: PartId { painted.has(id) == in_branches(self, id, tops[..at]) }

    // They're in order, and the next branch goes on top of them all.
    invariant is_back_to_front(self, pose, painted)

    branch = @painted_branch(top, pose)
    proof next_branch_goes_on_top(self, pose, tops, at, painted, branch)
    painted.append(branch)
  }

  painted
}
