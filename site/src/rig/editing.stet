// Redrawing and removing parts, and keeping the list of poses.
part of rig

// The parts that hang from one attachment point.
pub fn Rig.hanging_at(self, joint: Joint) -> List<PartId> {
  @children(joint.parent).filter(child => @parts[child].joint == joint)
}

// This is refused if the new art lacks an attachment point that a child hangs from.
pub fn Rig.set_art(edit self, id: PartId, art: Art) {
  require @parts.has(id)
  claim fails == any _, part in old @parts {
    part.joint is some(joint) and joint.parent == id and not art.has_anchor(joint.anchor)
  }

  claim if fails { identical(self, old self) }
  claim if succeeds {
    keeps_other_parts(old self, self, id) and identical(@parts[id], Part { ..old @parts[id], art })
  }

  strands_a_child = @parts.any((_, part) => {
    part.joint is some(joint) and joint.parent == id and not art.has_anchor(joint.anchor)
  })

  if strands_a_child { fail Refusal.anchor_in_use }
  @parts[id].art = art
}

pub fn Rig.change_art(edit self, id: PartId, make_change: fn(edit Art)) {
  var art = copy @parts[id].art
  make_change(edit art)
  @set_art(id, art)
}

pub fn Rig.remove_branch(edit self, top: PartId) {
  claim every id, _ in old @parts { @parts.has(id) == not in_branch(old self, id, top) }
  claim @poses == old @poses
    and every id, part in @parts { identical((old @parts).get(id), some(part)) }

  @parts = @parts.filter((id, _) => not @is_in_branch(id, top))
}

// The new pose starts as a copy of another.
pub fn Rig.add_pose(edit self, name: Str, like: Size) {
  require like < @poses.size
  claim @poses == old @poses + [name]
  claim is_same_pose(old self, like, self, old @poses.size)
  claim every pose in 0..old @poses.size { is_same_pose(old self, pose, self, pose) }

  @choose_poses(List.filled_by(@poses.size, pose => Size(pose)) + [like])
  @rename_pose(@poses.size - 1, name)
}

pub fn Rig.rename_pose(edit self, pose: Size, name: Str) {
  require pose < @poses.size
  claim @poses == (old @poses).with_item_at(pose, name)
  claim identical(@parts, old @parts) and @next_id == old @next_id

  @poses[pose] = name
}

pub fn Rig.remove_pose(edit self, removed: Size) {
  require removed < @poses.size
  claim fails == (old @poses.size == 1)
  claim if fails { identical(self, old self) } else { @poses == (old @poses).without(removed) }

  // The later poses move up by one, and are otherwise as they were.
  claim if succeeds {
    every pose in 0..@poses.size {
      is_same_pose(old self, if pose < removed { pose } else { pose + 1 }, self, pose)
    }
  }

  if @poses.size == 1 { fail Refusal.last_pose }
  @choose_poses(List.filled_by(@poses.size - 1, at => Size(if at < removed { at } else { at + 1 })))
}

// Replaces the poses with copies of the chosen ones.
fn Rig.choose_poses(edit self, chosen: [Size]) {
  require chosen.size > 0 and chosen.all(pose => pose < @poses.size)
  claim @poses.size == chosen.size and @next_id == old @next_id
  claim every at, pose in chosen {
    @poses[at] == (old @poses)[pose] and is_same_pose(old self, pose, self, at)
  }

  var parts = copy @parts
  for id, part in @parts {
    invariant every other: PartId { parts.has(other) == @parts.has(other) }
    invariant every other, now in parts {
      identical(now, Part { ..@parts[other], stances: now.stances })
        and (_rest.has(other) or now.stances.size == chosen.size)
    }

    invariant every other, now in parts {
      _rest.has(other)
        or every at, pose in chosen { now.stances[at] == @parts[other].stances[pose] }
    }

    parts[id].stances = chosen.map(pose => part.stances[pose])
  }

  self = Rig { poses: chosen.map(pose => copy @poses[pose]), parts, next_id: @next_id }
}
