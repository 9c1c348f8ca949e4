// The tree of parts, and where each one stands in each pose.
import json { Json }
import ./exact { Exact, exactly, moved, nested, upright }
import ./geometry { Frame, Motion, Point }
import ./parts { Art, Joint, Part, PartId, Stance }

part proofs/rig

pub type Rig {
  pub readonly poses: List<Text>,
  pub readonly parts: Map<PartId, Part> = Map(),
  next_id: PartId = 1,
}
  claim @poses.size > 0
  claim every id, part in @parts { id < @next_id and part.stances.size == @poses.size }
  // Each part is deeper than its parent, so none can hang from itself, however indirectly.
  claim every _, part in @parts { hangs_soundly(@parts, part) }

pub Rig is Json

fn hangs_soundly(parts: Map<PartId, Part>, part: Part) -> Bool {
  joint = part.joint else return part.depth == 0
  parent = parts.get(joint.parent) else return false
  part.depth == parent.depth + 1 and parent.art.has_anchor(joint.anchor)
}

pub fn Rig.new(first_pose: Str) -> Rig { Rig { poses: [first_pose] } }

// Where a part's pivot stands in a pose, and which way the part faces. This is the definition that
// the claims about moving parts rest on.
pub spec fn stands(rig: Rig, id: PartId, pose: Size) -> Exact {
  decreases rig.parts.get(id)?.depth else 0

  part = rig.parts.get(id) else return upright(0, 0)
  stance = part.stances.get(pose) else return upright(0, 0)
  joint = part.joint else return exactly(stance.frame)
  nested(nested(stands(rig, joint.parent, pose), reach(rig, joint)), exactly(stance.frame))
}

// The step from a parent's pivot to one of its attachment points.
pub spec fn reach(rig: Rig, joint: Joint) -> Exact {
  parent = rig.parts.get(joint.parent) else return upright(0, 0)
  cell = parent.art.cell_of(joint.anchor)
  upright(cell.x - parent.art.pivot.x, cell.y - parent.art.pivot.y)
}

spec fn mounted(rig: Rig, joint: Joint?, pose: Size) -> Exact {
  at = joint else return upright(0, 0)
  nested(stands(rig, at.parent, pose), reach(rig, at))
}

// Whether a part is `top`, or hangs from it at any depth.
pub spec fn in_branch(rig: Rig, id: PartId, top: PartId) -> Bool {
  decreases rig.parts.get(id)?.depth else 0
  claim if result and id != top and rig.parts.get(top) is some(above) {
    rig.parts.get(id) is some(below) and below.depth > above.depth
  }

  if id == top { return true }
  part = rig.parts.get(id) else return false
  joint = part.joint else return false
  in_branch(rig, joint.parent, top)
}

pub fn Rig.is_in_branch(self, id: PartId, top: PartId) -> Bool {
  require @parts.has(id)
  claim result == in_branch(self, id, top)

  id == top or (@parts[id].parent() is some(parent) and @is_in_branch(parent, top))
}

pub fn Rig.frame(self, id: PartId, pose: Size) -> Frame {
  require @parts.has(id) and pose < @poses.size
  claim exactly(result) == stands(self, id, pose)

  part = @parts[id]
  @mount(part.joint, pose).nest(part.stances[pose].frame)
}

// The frame that a part inherits from a joint. With no joint, it stands on the stage.
fn Rig.mount(self, joint: Joint?, pose: Size) -> Frame {
  require @has_joint(joint) and pose < @poses.size
  claim exactly(result) == mounted(self, joint, pose)

  Joint { parent, anchor } = joint else return Frame {}
  art = @parts[parent].art
  @frame(parent, pose).nest(Frame { origin: art.cell_of(anchor).minus(art.pivot) })
}

pub fn Rig.has_joint(self, joint: Joint?) -> Bool {
  Joint { parent, anchor } = joint else return true
  @parts.get(parent) is some(part) and part.art.has_anchor(anchor)
}

fn Rig.depth_at(self, joint: Joint?) -> Size {
  if joint is some(at) { @parts[at.parent].depth + 1 } else { 0 }
}

// Adds a part with its pivot on the joint, in front of its siblings.
pub fn Rig.add(edit self, art: Art, joint: Joint?) -> PartId {
  require @has_joint(joint)

  id = @next_id
  order = (@parts.map((_, part) => part.order).max() else 0) + 1
  stances = List.filled(@poses.size, Stance {})
  depth = @depth_at(joint)
  @parts[id] = Part { art, joint, stances, depth, order }
  @next_id += 1
  id
}

// With no parent, these are the parts that stand on the stage.
pub fn Rig.children(self, parent: PartId?) -> List<PartId> {
  ids = @parts.filter_map((id, part) => if part.parent() == parent { id } else { none })
  ids.sorted_by(id => @parts[id].order)
}

// A part, then its parent, and so on up.
pub fn Rig.lineage(self, id: PartId) -> List<PartId> {
  var ids: List<PartId> = [id]
  while @parts[ids[ids.size - 1]].parent() is some(parent) { ids.push(parent) }

  ids
}

// Every part, from the back of the picture to the front. A branch is painted all together.
pub fn Rig.paint_order(self, pose: Size) -> List<PartId> {
  @children(none).flat_map(root => @painted_branch(root, pose))
}

fn Rig.painted_branch(self, id: PartId, pose: Size) -> List<PartId> {
  var behind = List<PartId>(), in_front = List<PartId>()
  for child in @children(id) {
    edit side = if @parts[child].stances[pose].is_behind { behind } else { in_front }
    side.append(@painted_branch(child, pose))
  }

  behind + [id] + in_front
}

// The poses that a change is made in.
pub type Scope = one_pose(Size) | every_pose

pub fn Scope.has(self, pose: Size) -> Bool { self == :every_pose or self == :one_pose(pose) }

// Shifts a part, or flips or turns it about its pivot.
pub fn Rig.move(edit self, id: PartId, motion: Motion, scope: Scope) {
  require @parts.has(id)
  claim is_restanced(old self, self, id)

  // The whole branch goes with the part, and nothing else moves, in any pose.
  claim every other, _ in @parts {
    every pose in 0..@poses.size {
      stands(self, other, pose)
        == if scope.has(pose) and in_branch(old self, other, id) {
          moved(motion, stands(old self, other, pose), stands(old self, id, pose))
        } else {
          stands(old self, other, pose)
        }
    }
  }

  spec before = self
  stances = List.filled_by(@poses.size, pose => @moved_stance(id, pose, motion, scope))
  @parts[id].stances = stances
  prove every other, _ in @parts {
    every pose in 0..@poses.size { follows(before, self, id, motion, scope, other, pose) }
  } by {
    branch_follows(before, self, id, motion, scope, other, pose)
  }
}

fn Rig.moved_stance(self, id: PartId, pose: Size, motion: Motion, scope: Scope) -> Stance {
  part = @parts[id]
  if not scope.has(pose) { return part.stances[pose] }
  frame = @frame(id, pose)
  target = motion.apply(frame, frame.origin)
  Stance { ..part.stances[pose], frame: @mount(part.joint, pose).measure(target) }
}

// Whether two rigs differ at most in the frames of one part's stances.
pub spec fn is_restanced(a: Rig, b: Rig, id: PartId) -> Bool {
  was = a.parts.get(id) else return false
  now = b.parts.get(id) else return false
  a.poses == b.poses
    and a.next_id == b.next_id
    and a.parts.keys() == b.parts.keys()
    and identical(now.art, was.art)
    and now.joint == was.joint
    and now.depth == was.depth
    and now.order == was.order
    and (every pose in 0..a.poses.size {
      now.stances[pose].is_behind == was.stances[pose].is_behind
    })
    and every other: PartId {
      other == id or identical(b.parts.get(other), a.parts.get(other))
    }
}

// Has a part's branch painted behind its parent, or in front.
pub fn Rig.set_behind(edit self, id: PartId, is_behind: Bool, scope: Scope) {
  var stances = copy @parts[id].stances
  for pose, edit stance in stances {
    if scope.has(pose) { stance.is_behind = is_behind }
  }

  @parts[id].stances = stances
}

// Flipping twice gives back the very same rig, and so the same picture of every variant.
pub fn flipping_twice_restores(rig: Rig, id: PartId, flip: Motion, scope: Scope) -> Rig {
  require rig.parts.has(id) and flip is :flip_x | :flip_y
  claim identical(result, rig)

  var flipped = copy rig
  flipped.move(id, flip, scope)
  spec once = flipped
  flipped.move(id, flip, scope)
  prove every pose in 0..rig.poses.size {
    flipped.parts[id].stances[pose] == rig.parts[id].stances[pose]
  } by {
    spec joint = rig.parts[id].joint
    prove mounted(once, joint, pose) == mounted(rig, joint, pose)
    prove mounted(flipped, joint, pose) == mounted(rig, joint, pose)
    prove stands(flipped, id, pose) == stands(rig, id, pose)
    same_place_same_stance(rig, flipped, id, pose)
  }

  proof same_stances_same_rig(rig, flipped, id)
  flipped
}

pub type Refusal = inside_itself | anchor_in_use | last_pose

// Hangs a part from another joint, with its position held. Each pose gets an offset and an
// orientation of its own, since the old parent and the new one may stand differently in each.
pub fn Rig.rehang(edit self, id: PartId, joint: Joint?) {
  require @parts.has(id) and @has_joint(joint)
  claim fails == (joint is some(at) and in_branch(old self, at.parent, id))
  claim if fails { identical(self, old self) } else { is_rehung(old self, self, id, joint) }

  // No part at all is shifted, flipped or turned, in any pose.
  claim every other, _ in @parts {
    every pose in 0..@poses.size { stands(self, other, pose) == stands(old self, other, pose) }
  }

  if joint is some(at) and @is_in_branch(at.parent, id) { fail Refusal.inside_itself }

  spec before = self
  depth = @depth_at(joint)
  var parts = @with_branch_at_depth(id, depth)
  spec lifted = parts
  parts[id].joint = joint
  parts[id].stances = List.filled_by(@poses.size, pose => @held_stance(id, pose, joint))
  prove every other, part in parts { hangs_soundly(parts, part) } by {
    still_a_tree(before, lifted, parts, id, joint, depth, other)
  }

  @parts = parts
  prove is_rehung(before, self, id, joint)
  prove every other, _ in @parts {
    every pose in 0..@poses.size { stands(self, other, pose) == stands(before, other, pose) }
  } by {
    nothing_shifts(before, self, id, joint, other, pose)
  }
}

fn Rig.held_stance(self, id: PartId, pose: Size, joint: Joint?) -> Stance {
  claim nested(mounted(self, joint, pose), exactly(result.frame)) == stands(self, id, pose)

  Stance { ..@parts[id].stances[pose], frame: @mount(joint, pose).measure(@frame(id, pose)) }
}

fn Rig.with_branch_at_depth(self, top: PartId, depth: Size) -> Map<PartId, Part> {
  require @parts.has(top)
  claim every id: PartId { result.has(id) == @parts.has(id) }
  claim every id, _ in @parts { is_at_depth(self, result, id, top, depth) }

  change = Int(depth) - @parts[top].depth
  var parts = copy @parts
  for id, part in @parts {
    invariant every other: PartId { parts.has(other) == @parts.has(other) }
    invariant every other, _ in @parts {
      _rest.has(other) or is_at_depth(self, parts, other, top, depth)
    }

    parts[id] = Part {
      ..part,
      depth: if @is_in_branch(id, top) { part.depth + change } else { part.depth },
    }
  }

  parts
}

// Whether `b` has the parts and drawings of `a`, hung in the same way but for one new joint.
pub spec fn is_rehung(a: Rig, b: Rig, id: PartId, joint: Joint?) -> Bool {
  a.poses == b.poses
    and (every other: PartId { a.parts.has(other) == b.parts.has(other) })
    and every other, was in a.parts {
      b.parts.get(other) is some(now)
        and identical(now.art, was.art)
        and if other == id {
          now.joint == joint
        } else {
          now.joint == was.joint and now.stances == was.stances
        }
    }
}

// Puts a part's pivot back on its joint, facing the way that its parent does.
pub fn Rig.snap(edit self, id: PartId, scope: Scope) {
  var stances = copy @parts[id].stances
  for pose, edit stance in stances {
    if scope.has(pose) { stance.frame = Frame {} }
  }

  @parts[id].stances = stances
}

// Has a part painted just before a sibling, or after them all.
pub fn Rig.place_before(edit self, id: PartId, sibling: PartId?) {
  require @parts.has(id)
  claim is_rehung(old self, self, id, old @parts[id].joint)
  claim every other, _ in @parts {
    every pose in 0..@poses.size { stands(self, other, pose) == stands(old self, other, pose) }
  }

  spec before = self
  var ids = @children(@parts[id].parent()).filter(other => other != id)
  ids.insert(ids.find_where(other => other == sibling) else ids.size, id)
  @parts = @with_order(ids)
  prove is_rehung(before, self, id, before.parts[id].joint)
  prove every other, _ in @parts {
    every pose in 0..@poses.size { stands(self, other, pose) == stands(before, other, pose) }
  } by {
    nothing_shifts(before, self, id, before.parts[id].joint, other, pose)
  }
}

fn Rig.with_order(self, siblings: [PartId]) -> Map<PartId, Part> {
  claim differ_only_in_order(@parts, result)

  var parts = copy @parts
  for order, id in siblings {
    invariant differ_only_in_order(@parts, parts)

    parts[id].order = order
  }

  parts
}
