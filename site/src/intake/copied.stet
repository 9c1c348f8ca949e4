// What makes an added branch the same as the file's.
part of intake

// The file's pose of this name, or else its first.
spec fn pose_named(file: Rig, name: Str) -> Size {
  claim result < file.poses.size

  file.poses.find_where(other => is_same_name(other, name)) else 0
}

// Each original has a copy of its own, and the copies of siblings are in the same order.
pub spec fn are_copies(file: Rig, now: Rig, copies: Map<PartId, PartId>) -> Bool {
  (every original, id in copies {
    is_copy(file, original, now, id) and hangs_like(file, original, now, id, copies)
  })
    and every a, first in copies {
      every b, second in copies {
        (a == b) == (first == second)
          and if is_child(file, b, file.parts.get(a)?.joint?.parent) {
            is_listed_before(now, first, second) == is_listed_before(file, a, b)
          }
      }
    }
}

spec fn is_copy(file: Rig, original: PartId, now: Rig, id: PartId) -> Bool {
  was = file.parts.get(original) else return false
  part = now.parts.get(id) else return false
  identical(part.art, Art { ..was.art, artist: part.art.artist, ramp: part.art.ramp })
    and every pose, name in now.poses { part.stances[pose] == was.stances[pose_named(file, name)] }
}

// If its parent came too, it hangs from the same point of that one's copy.
spec fn hangs_like(
  file: Rig,
  original: PartId,
  now: Rig,
  id: PartId,
  copies: Map<PartId, PartId>,
) -> Bool {
  joint = file.parts.get(original)?.joint else return true
  parent = copies.get(joint.parent) else return true
  now.parts.get(id)?.joint == Joint { ..joint, parent }
}

spec fn keeps_artists(file: Rig, now: Rig, copies: Map<PartId, PartId>) -> Bool {
  every original, id in copies {
    now.parts.get(id) is some(part)
      and file.parts.get(original) is some(was)
      and is_same_name(part.art.artist, was.art.artist)
  }
}

// Every new part is a copy, and no part of mine is taken for one.
spec fn adds_whole_branches(mine: Rig, file: Rig, now: Rig, copies: Map<PartId, PartId>) -> Bool {
  brings_all_children(file, copies)
    and every id, _ in now.parts { copies.values().has(id) != mine.parts.has(id) }
}

spec fn brings_all_children(file: Rig, copies: Map<PartId, PartId>) -> Bool {
  every id, part in file.parts {
    if part.joint is some(joint) and copies.has(joint.parent) { copies.has(id) }
  }
}

// Where a part stands, measured from one above it.
spec fn stands_from(rig: Rig, top: PartId, id: PartId, pose: Size) -> Exact {
  decreases rig.parts.get(id)?.depth else 0

  if id == top { return upright(0, 0) }
  part = rig.parts.get(id) else return upright(0, 0)
  stance = part.stances.get(pose) else return upright(0, 0)
  joint = part.joint else return upright(0, 0)
  nested(
    nested(stands_from(rig, top, joint.parent, pose), reach(rig, joint)),
    exactly(stance.frame),
  )
}

// In each of my poses, any two parts of an added branch are stacked as they are in the file's pose
// of that name, and each stands in the same place, measured from the branch's top.
pub proof fn copies_look_like_the_file(
  file: Rig,
  now: Rig,
  copies: Map<PartId, PartId>,
  top: PartId,
  pose: Size,
  a: PartId,
  b: PartId,
) {
  require are_copies(file, now, copies)
    and brings_all_children(file, copies)
    and pose < now.poses.size
  require copies.has(top) and in_branch(file, a, top) and in_branch(file, b, top)

  spec theirs = pose_named(file, now.poses[pose])
  spec place = stands_from(file, top, a, theirs)
  claim copies.has(a) and copies.has(b)
  claim stands(file, a, theirs) == nested(stands(file, top, theirs), place)
  claim stands(now, copies[a], pose) == nested(stands(now, copies[top], pose), place)
  claim is_under(now, pose, copies[a], copies[b]) == is_under(file, theirs, a, b)

  copy_stands_alike(file, now, copies, top, pose, a)
  copies_stack_alike(file, now, copies, top, pose, a, b)
}
