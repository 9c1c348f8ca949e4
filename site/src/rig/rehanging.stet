// Moving a branch to another place in the tree.
part of rig

// Hangs a part from another joint, with its position held. Each pose gets an offset and an
// orientation of its own, since the old parent and the new one may stand differently in each.
// The part goes in front of its new siblings.
pub fn Rig.hang_held_in_front(edit self, id: PartId, joint: Joint?) {
  require @parts.has(id) and @has_joint(joint)
  claim fails == (joint is some(at) and in_branch(old self, at.parent, id))
  claim if fails { identical(self, old self) } else { is_rehung(old self, self, id, joint) }

  claim if succeeds {
    every other, _ in @parts { other == id or is_listed_before(self, other, id) }
  }

  // No part at all is shifted, flipped or turned, in any pose.
  claim every other, _ in @parts {
    every pose in 0..@poses.size { stands(self, other, pose) == stands(old self, other, pose) }
  }

  if joint is some(at) and @is_in_branch(at.parent, id) { fail Refusal.inside_itself }

  spec before = self
  stances = @held_stances(id, joint)
  (depth, order) = (@depth_at(joint), @frontmost_order())
  var parts = @with_branch_at_depth(id, depth)
  spec lifted = parts
  parts[id] = Part { ..copy parts[id], joint, stances, order }
  prove every other, part in parts { hangs_soundly(parts, part) } by {
    still_a_tree(before, lifted, parts, id, joint, depth, other)
  }

  @parts = parts
  prove is_rehung(before, self, id, joint)
  prove every other, _ in @parts {
    every pose in 0..@poses.size { stands(self, other, pose) == stands(before, other, pose) }
  } by {
    nothing_shifts(before, self, id, joint, other, pose)
  }
}

// All that a drop in the tree does, or a pick of a joint. Unless its position is held, the part
// jumps to the joint in every pose.
pub fn Rig.hang(edit self, id: PartId, joint: Joint?, before: PartId?, holds_position: Bool) {
  require @parts.has(id) and @has_joint(joint)
  claim fails == (joint is some(at) and in_branch(old self, at.parent, id))
  claim if fails { identical(self, old self) } else { hangs_alike(old self, self, id, joint) }
  claim every pose in 0..@poses.size {
    if holds_position {
      every other, _ in @parts { stands(self, other, pose) == stands(old self, other, pose) }
    } else {
      fails or stands(self, id, pose) == mounted(self, joint, pose)
    }
  }

  // The part stays behind its parent in the same poses, and no two other siblings change places.
  claim every pose in 0..@poses.size {
    @parts[id].stances[pose].is_behind == (old @parts)[id].stances[pose].is_behind
  }

  claim every a, first in old @parts {
    every b, second in old @parts {
      if a != id and b != id and first.joint?.parent == second.joint?.parent {
        is_listed_before(self, a, b) == is_listed_before(old self, a, b)
      }
    }
  }

  @hang_held_in_front(id, joint)
  @place_before(id, before)
  if not holds_position { @snap(id, :every_pose) }
}

fn Rig.held_stances(self, id: PartId, joint: Joint?) -> List<Stance> {
  claim result.size == @poses.size
  claim every pose in 0..@poses.size {
    nested(mounted(self, joint, pose), exactly(result[pose].frame)) == stands(self, id, pose)
      and result[pose].is_behind == @parts[id].stances[pose].is_behind
  }

  List.filled_by(@poses.size, pose => {
    Stance { ..@parts[id].stances[pose], frame: @mount(joint, pose).measure(@frame(id, pose)) }
  })
}

fn Rig.with_branch_at_depth(self, top: PartId, depth: Size) -> Map<PartId, Part> {
  require @parts.has(top)
  claim every id: PartId { result.has(id) == @parts.has(id) }
  claim every id, _ in @parts { is_at_depth(self, result, id, top, depth) }

  change = Int(depth) - @parts[top].depth
  var parts = copy @parts
  for id, part in @parts {
    invariant every other, _ in @parts {
      _rest.has(other) or is_at_depth(self, parts, other, top, depth)
    }

    parts[id] = Part {
      ..part,
      depth: if @is_in_branch(id, top) { part.depth + change } else { part.depth },
    }
  }

  parts
}

// Whether `b` has the parts and drawings of `a`, hung in the same way but for one new joint.
pub spec fn hangs_alike(a: Rig, b: Rig, id: PartId, joint: Joint?) -> Bool {
  a.poses == b.poses
    and (every other: PartId { a.parts.has(other) == b.parts.has(other) })
    and every other, was in a.parts {
      b.parts.get(other) is some(now)
        and identical(now.art, was.art)
        and if other == id {
          now.joint == joint
        } else {
          now.joint == was.joint and now.stances == was.stances
        }
    }
}

// The part also stays behind its parent in just the poses where it was, and the others keep their
// order.
pub spec fn is_rehung(a: Rig, b: Rig, id: PartId, joint: Joint?) -> Bool {
  hangs_alike(a, b, id, joint) and every other, was in a.parts {
    b.parts.get(other) is some(now)
      and if other == id {
        every pose in 0..a.poses.size { now.stances[pose].is_behind == was.stances[pose].is_behind }
      } else {
        now.order == was.order
      }
  }
}

// Puts a part's pivot back on its joint, facing the way that its parent does.
pub fn Rig.snap(edit self, id: PartId, scope: Scope) {
  require @parts.has(id)
  claim keeps_other_poses(old self, self, scope)
  claim differ_only_in_frames(old self, self, id)
  claim every pose in 0..@poses.size {
    if scope.has(pose) {
      stands(self, id, pose) == mounted(self, @parts[id].joint, pose)
    }
  }

  var stances = copy @parts[id].stances
  for pose, edit stance in stances {
    if scope.has(pose) { stance.frame = Frame {} }
  }

  @parts[id].stances = stances
}

// Has a part painted just before a sibling, or after them all.
pub fn Rig.place_before(edit self, id: PartId, sibling: PartId?) {
  require @parts.has(id)
  claim @poses == old @poses and differ_only_in_order(old @parts, @parts)
  claim every other, _ in @parts {
    every pose in 0..@poses.size { stands(self, other, pose) == stands(old self, other, pose) }
  }

  // Only the part itself changes its place in the tree.
  spec parent = old @parts[id].joint?.parent
  claim every other, was in old @parts {
    is_child(old self, other, parent) or @parts[other].order == was.order
  }

  claim every a, _ in @parts {
    every b, _ in @parts {
      if is_child(old self, a, parent) and is_child(old self, b, parent) {
        is_listed_before(self, a, b) == goes_before(old self, id, sibling, a, b)
      }
    }
  }

  spec before = self
  ids = @reordered_siblings(id, sibling)
  @parts = @with_order(ids)
  prove every j in 0..ids.size {
    every i in 0..ids.size {
      is_listed_before(self, ids[i], ids[j]) == goes_before(before, id, sibling, ids[i], ids[j])
    }
  } by {
    prove is_listed_before(self, ids[i], ids[j]) == (i < j)
    prove goes_before(before, id, sibling, ids[i], ids[j]) == (i < j)
  }

  prove hangs_alike(before, self, id, before.parts[id].joint)
  prove every other, _ in @parts {
    every pose in 0..@poses.size { stands(self, other, pose) == stands(before, other, pose) }
  } by {
    nothing_shifts(before, self, id, before.parts[id].joint, other, pose)
  }
}

// The order of two siblings, once `id` has been put just before `sibling`. If that's none, or isn't
// one of its siblings, `id` goes last.
pub spec fn goes_before(rig: Rig, id: PartId, sibling: PartId?, a: PartId, b: PartId) -> Bool {
  if a == b { return false }
  if a != id and b != id { return is_listed_before(rig, a, b) }
  next = sibling else return b == id
  if next == id or not is_child(rig, next, rig.parts.get(id)?.joint?.parent) { return b == id }
  if b == id { is_listed_before(rig, a, next) } else { not is_listed_before(rig, b, next) }
}

fn Rig.reordered_siblings(self, id: PartId, sibling: PartId?) -> List<PartId> {
  require @parts.has(id)
  claim every other: PartId {
    result.has(other) == is_child(self, other, @parts[id].joint?.parent)
  }

  claim every j in 0..result.size {
    every i in 0..j { goes_before(self, id, sibling, result[i], result[j]) }
  }

  var ids = @children(@parts[id].parent()).filter(other => other != id)
  spec others = ids
  prove every j in 0..others.size {
    every i in 0..j { is_listed_before(self, others[i], others[j]) }
  }

  at = ids.find_where(other => other == sibling) else ids.size
  ids.insert(at, id)
  ids
}

pub spec fn differ_only_in_order(a: Map<PartId, Part>, b: Map<PartId, Part>) -> Bool {
  (every id: PartId { a.has(id) == b.has(id) }) and every id, was in a {
    b.get(id) is some(now) and identical(now, Part { ..was, order: now.order })
  }
}

fn Rig.with_order(self, siblings: [PartId]) -> Map<PartId, Part> {
  claim differ_only_in_order(@parts, result)
  claim every id, part in @parts { siblings.has(id) or result[id].order == part.order }
  claim if are_distinct(siblings) {
    every at, id in siblings { result.get(id)?.order == at }
  }

  var parts = copy @parts
  for order, id in siblings {
    invariant differ_only_in_order(@parts, parts)
    invariant every other, part in @parts {
      siblings.has(other) or parts[other].order == part.order
    }

    invariant if are_distinct(siblings) {
      every at in 0..order { parts.get(siblings[at])?.order == at }
    }

    parts[id].order = order
  }

  parts
}
