// The tree of parts, and where each one stands in each pose.
import json { Json }
import ./exact { Exact, exactly, moved, nested, upright }
import ./geometry { Frame, Motion, Point }
import ./names { is_same_name }
import ./parts { Art, Joint, Part, PartId, Stance }

part rig/editing
part rig/joints
part rig/labeling
part rig/moving
part rig/rehanging
part rig/stacking
part proofs/alike
part proofs/branches
part proofs/rig
part proofs/stacking

pub type Refusal = inside_itself | anchor_in_use | last_pose

pub type Rig {
  pub readonly poses: List<Text>,
  pub readonly parts: Map<PartId, Part> = Map(),
  pub readonly next_id: PartId = 1,
}
  claim @poses.size > 0
  claim every id, part in @parts { id < @next_id and part.stances.size == @poses.size }
  // Each part is deeper than its parent, so none can hang from itself, however indirectly.
  claim every _, part in @parts { hangs_soundly(@parts, part) }

pub Rig is Json

fn hangs_soundly(parts: Map<PartId, Part>, part: Part) -> Bool {
  joint = part.joint else return part.depth == 0
  parent = parts.get(joint.parent) else return false
  part.depth == parent.depth + 1 and parent.art.has_anchor(joint.anchor)
}

pub fn Rig.new(first_pose: Str) -> Rig { Rig { poses: [first_pose] } }

// Where a part's pivot stands in a pose, and which way the part faces. This is the definition that
// the claims about moving parts rest on.
pub spec fn stands(rig: Rig, id: PartId, pose: Size) -> Exact {
  decreases rig.parts.get(id)?.depth else 0

  part = rig.parts.get(id) else return upright(0, 0)
  stance = part.stances.get(pose) else return upright(0, 0)
  joint = part.joint else return exactly(stance.frame)
  nested(nested(stands(rig, joint.parent, pose), reach(rig, joint)), exactly(stance.frame))
}

// The step from a parent's pivot to one of its attachment points.
pub spec fn reach(rig: Rig, joint: Joint) -> Exact {
  parent = rig.parts.get(joint.parent) else return upright(0, 0)
  cell = parent.art.cell_of(joint.anchor)
  upright(cell.x - parent.art.pivot.x, cell.y - parent.art.pivot.y)
}

// Where a joint is in a pose, and which way it faces.
pub spec fn mounted(rig: Rig, joint: Joint?, pose: Size) -> Exact {
  at = joint else return upright(0, 0)
  nested(stands(rig, at.parent, pose), reach(rig, at))
}

// Whether a part is `top`, or hangs from it at any depth.
pub spec fn in_branch(rig: Rig, id: PartId, top: PartId) -> Bool {
  decreases rig.parts.get(id)?.depth else 0
  claim if result and id != top and rig.parts.get(top) is some(above) {
    rig.parts.get(id) is some(below) and below.depth > above.depth
  }

  if id == top { return true }
  part = rig.parts.get(id) else return false
  joint = part.joint else return false
  in_branch(rig, joint.parent, top)
}

// Whether a pose of `a` and a pose of `b` have the same drawings, hung, stood and stacked alike.
pub spec fn is_same_pose(a: Rig, in_a: Size, b: Rig, in_b: Size) -> Bool {
  in_a < a.poses.size
    and in_b < b.poses.size
    and (every id: PartId { a.parts.has(id) == b.parts.has(id) })
    and every id, was in a.parts {
      b.parts.get(id) is some(now)
        and identical(now, Part { ..was, stances: now.stances })
        and now.stances[in_b] == was.stances[in_a]
    }
}

// Whether two rigs differ at most in one part.
pub spec fn keeps_other_parts(a: Rig, b: Rig, id: PartId) -> Bool {
  a.poses == b.poses and every other: PartId {
    other == id or identical(b.parts.get(other), a.parts.get(other))
  }
}

pub fn Rig.is_in_branch(self, id: PartId, top: PartId) -> Bool {
  require @parts.has(id)
  claim result == in_branch(self, id, top)

  id == top or (@parts[id].parent() is some(parent) and @is_in_branch(parent, top))
}

pub fn Rig.frame(self, id: PartId, pose: Size) -> Frame {
  require @parts.has(id) and pose < @poses.size
  claim exactly(result) == stands(self, id, pose)

  part = @parts[id]
  @mount(part.joint, pose).nest(part.stances[pose].frame)
}

// The frame that a part inherits from a joint. With no joint, it stands on the stage.
fn Rig.mount(self, joint: Joint?, pose: Size) -> Frame {
  require @has_joint(joint) and pose < @poses.size
  claim exactly(result) == mounted(self, joint, pose)

  Joint { parent, anchor } = joint else return Frame {}
  art = @parts[parent].art
  @frame(parent, pose).nest(Frame { origin: art.cell_of(anchor).minus(art.pivot) })
}

pub fn Rig.name_of(self, id: PartId) -> Text { @parts[id].art.name }

// Such as "Hair, on Head", which tells most namesakes apart.
pub fn Rig.name_with_parent(self, id: PartId) -> Text {
  parent = @parts[id].parent() else return @name_of(id)
  "{@name_of(id)}, on {@name_of(parent)}"
}

pub fn Rig.has_joint(self, joint: Joint?) -> Bool {
  Joint { parent, anchor } = joint else return true
  @parts.get(parent) is some(part) and part.art.has_anchor(anchor)
}

fn Rig.depth_at(self, joint: Joint?) -> Size {
  if joint is some(at) { @parts[at.parent].depth + 1 } else { 0 }
}

fn Rig.frontmost_order(self) -> Int {
  claim every _, part in @parts { part.order < result }

  (@parts.map((_, part) => part.order).max() else 0) + 1
}

// Adds a part with its pivot on the joint, in front of its siblings.
pub fn Rig.add(edit self, art: Art, joint: Joint?) -> PartId {
  require @has_joint(joint)
  claim not (old @parts).has(result) and keeps_other_parts(old self, self, result)
  claim @parts.get(result) is some(part)
    and identical(part.art, art)
    and part.joint == joint
    and every stance in part.stances { stance == Stance {} }
  claim every other, _ in old @parts { is_listed_before(self, other, result) }

  id = @next_id
  order = @frontmost_order()
  stances = List.filled(@poses.size, Stance {})
  depth = @depth_at(joint)
  @parts[id] = Part { art, joint, stances, depth, order }
  @next_id += 1
  id
}

// Whether a part hangs straight from `parent`, or with none, stands on the stage.
pub spec fn is_child(rig: Rig, id: PartId, parent: PartId?) -> Bool {
  rig.parts.get(id) is some(part) and part.joint?.parent == parent
}

// Whether `a` is the higher of two siblings in the tree. Only a file that was edited by hand can
// give them the same number, and then the older comes first.
pub spec fn is_listed_before(rig: Rig, a: PartId, b: PartId) -> Bool {
  first = rig.parts.get(a) else return false
  second = rig.parts.get(b) else return false
  first.order < second.order or (first.order == second.order and a < b)
}

// With no parent, these are the parts that stand on the stage.
pub fn Rig.children(self, parent: PartId?) -> List<PartId> {
  claim every id: PartId { result.has(id) == is_child(self, id, parent) }
  claim every j in 0..result.size {
    every i in 0..j { is_listed_before(self, result[i], result[j]) }
  }

  ids = @parts.filter_map((id, part) => if part.parent() == parent { id } else { none })
  prove are_distinct(ids)
  sorted = ids.sorted_by(id => (@parts[id].order, id))
  prove are_distinct(sorted)
  sorted
}

// Everything below a parent, with each part before its children.
pub fn Rig.descendants(self, parent: PartId?) -> List<PartId> {
  @children(parent).flat_map(child => @branch(child))
}

// A part and everything below it, in the tree's order.
pub fn Rig.branch(self, top: PartId) -> List<PartId> {
  require @parts.has(top)
  claim every id: PartId { result.has(id) == in_branch(self, id, top) }
  claim is_in_tree_order(self, result)

  children = @children(top)
  var ids: List<PartId> = [top]
  for at, child in children {
    // The top and the branches so far are all there.
    invariant every id: PartId {
      ids.has(id) == (id == top or in_branches(self, id, children[..at]))
    }

    // They're in order, and the next branch comes after them all.
    invariant is_in_tree_order(self, ids)

    below = @branch(child)
    proof next_branch_comes_after(self, top, children, at, ids, below)
    ids.append(below)
  }

  proof branch_is_top_and_children(self, top, children)
  ids
}

// No part comes twice, or before its parent, or before a sibling that's higher in the tree.
pub spec fn is_in_tree_order(rig: Rig, ids: [PartId]) -> Bool {
  every j in 0..ids.size {
    every i in 0..j { may_precede(rig, ids[i], ids[j]) }
  }
}

pub spec fn may_precede(rig: Rig, a: PartId, b: PartId) -> Bool {
  a != b
    and not is_child(rig, a, b)
    and if is_child(rig, b, rig.parts.get(a)?.joint?.parent) { is_listed_before(rig, a, b) }
}

// A part, then its parent, and so on up.
pub fn Rig.lineage(self, id: PartId) -> List<PartId> {
  require @parts.has(id)
  claim every top: PartId { result.has(top) == in_branch(self, id, top) }
  claim result.first() == id and every at, one in result { is_child(self, one, result.get(at + 1)) }

  var ids: List<PartId> = [id]
  while @parts[ids[ids.size - 1]].parent() is some(parent) {
    invariant ids.first() == id and @parts.has(ids[ids.size - 1])
    invariant every at in 1..ids.size { is_child(self, ids[at - 1], ids[at]) }
    invariant every top: PartId {
      in_branch(self, id, top) == (ids.has(top) or in_branch(self, ids[ids.size - 1], top))
    }

    ids.push(parent)
  }

  ids
}
