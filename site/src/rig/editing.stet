// Redrawing and removing parts, and keeping the list of poses.
part of rig

// The parts that hang from one attachment point.
pub fn Rig.hanging_at(self, joint: Joint) -> List<PartId> {
  @children(joint.parent).filter(child => @parts[child].joint == joint)
}

// This is refused if the new art lacks an attachment point that a child hangs from.
pub fn Rig.set_art(edit self, id: PartId, art: Art) {
  require @parts.has(id)

  strands_a_child = @parts.any((_, part) => {
    part.joint is some(joint) and joint.parent == id and not art.has_anchor(joint.anchor)
  })

  if strands_a_child { fail Refusal.anchor_in_use }
  @parts[id].art = art
}

pub fn Rig.change_art(edit self, id: PartId, make_change: fn(edit Art)) {
  var art = copy @parts[id].art
  make_change(edit art)
  @set_art(id, art)
}

pub fn Rig.remove_branch(edit self, top: PartId) {
  claim every id, _ in old @parts { @parts.has(id) == not in_branch(old self, id, top) }

  @parts = @parts.filter((id, _) => not @is_in_branch(id, top))
}

// The new pose starts as a copy of another.
pub fn Rig.add_pose(edit self, name: Str, like: Size) {
  require like < @poses.size

  @choose_poses(List.filled_by(@poses.size, pose => Size(pose)) + [like])
  @rename_pose(@poses.size - 1, name)
}

pub fn Rig.rename_pose(edit self, pose: Size, name: Str) { @poses[pose] = name }

pub fn Rig.remove_pose(edit self, removed: Size) {
  require removed < @poses.size

  if @poses.size == 1 { fail Refusal.last_pose }
  @choose_poses(List.filled_by(@poses.size - 1, at => Size(if at < removed { at } else { at + 1 })))
}

// Replaces the poses with copies of the chosen ones.
fn Rig.choose_poses(edit self, chosen: [Size]) {
  require chosen.size > 0

  var parts = copy @parts
  for id, part in @parts {
    invariant every other: PartId { parts.has(other) == @parts.has(other) }
    invariant every other, now in parts {
      identical(now, Part { ..@parts[other], stances: now.stances })
        and (_rest.has(other) or now.stances.size == chosen.size)
    }

    parts[id].stances = chosen.map(pose => part.stances[pose])
  }

  self = Rig { poses: chosen.map(pose => copy @poses[pose]), parts, next_id: @next_id }
}
