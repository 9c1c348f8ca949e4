// Shifting, flipping and turning a branch.
part of rig

// The poses that a change is made in.
pub type Scope = one_pose(Size) | every_pose

pub fn Scope.has(self, pose: Size) -> Bool {
  claim result == if self is :one_pose(chosen) { pose == chosen } else { true }

  self == :every_pose or self == :one_pose(pose)
}

// Whether the poses that are outside a scope are as they were.
pub spec fn keeps_other_poses(a: Rig, b: Rig, scope: Scope) -> Bool {
  a.poses == b.poses
    and every pose in 0..a.poses.size { scope.has(pose) or is_same_pose(a, pose, b, pose) }
}

// Shifts a part, or flips or turns it about its pivot.
pub fn Rig.move(edit self, id: PartId, motion: Motion, scope: Scope) {
  require @parts.has(id)
  claim differ_only_in_frames(old self, self, id)
  claim keeps_other_poses(old self, self, scope)

  // The whole branch goes with the part, and nothing else moves, in any pose.
  claim every other, _ in @parts {
    every pose in 0..@poses.size {
      stands(self, other, pose)
        == if scope.has(pose) and in_branch(old self, other, id) {
          moved(motion, stands(old self, other, pose), stands(old self, id, pose))
        } else {
          stands(old self, other, pose)
        }
    }
  }

  @move_each(id, List.filled_by(@poses.size, pose => if scope.has(pose) { motion } else { none }))
}

// Gives a part a motion of its own in each pose, or with none, leaves that pose as it is.
pub fn Rig.move_each(edit self, id: PartId, motions: [Motion?]) {
  require @parts.has(id) and motions.size == @poses.size
  claim differ_only_in_frames(old self, self, id)
  claim every pose, motion in motions {
    if motion is none { is_same_pose(old self, pose, self, pose) }
  }

  claim every other, _ in @parts {
    every pose in 0..@poses.size { follows(old self, self, id, motions[pose], other, pose) }
  }

  spec before = self
  stances = List.filled_by(@poses.size, pose => @moved_stance(id, pose, motions[pose]))
  @parts[id].stances = stances
  prove every other, _ in @parts {
    every pose in 0..@poses.size { follows(before, self, id, motions[pose], other, pose) }
  } by {
    branch_follows(before, self, id, motions[pose], other, pose)
  }
}

// Whether `other` has gone with the motion if it's in the part's branch, and otherwise stayed.
pub spec fn follows(
  a: Rig,
  b: Rig,
  id: PartId,
  motion: Motion?,
  other: PartId,
  pose: Size,
) -> Bool {
  was = stands(a, other, pose)
  stands(b, other, pose)
    == if motion is some(made) and in_branch(a, other, id) {
      moved(made, was, stands(a, id, pose))
    } else {
      was
    }
}

fn Rig.moved_stance(self, id: PartId, pose: Size, wanted: Motion?) -> Stance {
  part = @parts[id]
  motion = wanted else return part.stances[pose]
  frame = @frame(id, pose)
  target = motion.apply(frame, frame.origin)
  Stance { ..part.stances[pose], frame: @mount(part.joint, pose).measure(target) }
}

// Whether two rigs differ at most in the frames of one part's stances.
pub spec fn differ_only_in_frames(a: Rig, b: Rig, id: PartId) -> Bool {
  was = a.parts.get(id) else return false
  now = b.parts.get(id) else return false
  a.poses == b.poses
    and a.next_id == b.next_id
    and a.parts.keys() == b.parts.keys()
    and identical(now.art, was.art)
    and now.joint == was.joint
    and now.depth == was.depth
    and now.order == was.order
    and (every pose in 0..a.poses.size {
      now.stances[pose].is_behind == was.stances[pose].is_behind
    })
    and every other: PartId {
      other == id or identical(b.parts.get(other), a.parts.get(other))
    }
}

// This allows more, since a stance also says whether the part is behind its parent.
pub spec fn differ_only_in_stances(a: Rig, b: Rig, id: PartId) -> Bool {
  was = a.parts.get(id) else return false
  now = b.parts.get(id) else return false
  identical(now, Part { ..was, stances: now.stances }) and keeps_other_parts(a, b, id)
}

// Has a part's branch painted behind its parent, or in front.
pub fn Rig.set_behind(edit self, id: PartId, is_behind: Bool, scope: Scope) {
  require @parts.has(id)
  claim keeps_other_poses(old self, self, scope)

  // Only this part's flag changes.
  claim differ_only_in_stances(old self, self, id)
  claim every pose, was in old @parts[id].stances {
    @parts[id].stances[pose] == if scope.has(pose) { Stance { ..was, is_behind } } else { was }
  }

  var stances = copy @parts[id].stances
  for pose, edit stance in stances {
    if scope.has(pose) { stance.is_behind = is_behind }
  }

  @parts[id].stances = stances
}

pub fn Rig.set_stances(edit self, id: PartId, stances: [Stance]) {
  require @parts.has(id) and stances.size == @poses.size
  claim differ_only_in_stances(old self, self, id) and @parts[id].stances == stances

  @parts[id].stances = stances
}

// Flipping twice gives back the very same rig, and so the same picture of every variant.
pub fn flipping_twice_restores(rig: Rig, id: PartId, flip: Motion, scope: Scope) -> Rig {
  require rig.parts.has(id) and flip is :flip_x | :flip_y
  claim identical(result, rig)

  var flipped = copy rig
  flipped.move(id, flip, scope)
  spec once = flipped
  flipped.move(id, flip, scope)
  prove every pose in 0..rig.poses.size {
    flipped.parts[id].stances[pose] == rig.parts[id].stances[pose]
  } by {
    spec joint = rig.parts[id].joint
    prove mounted(once, joint, pose) == mounted(rig, joint, pose)
    prove mounted(flipped, joint, pose) == mounted(rig, joint, pose)
    prove stands(flipped, id, pose) == stands(rig, id, pose)
    same_place_same_stance(rig, flipped, id, pose)
  }

  proof same_stances_same_rig(rig, flipped, id)
  flipped
}
