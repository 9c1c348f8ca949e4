// What each step of taking parts in does, and the inductions that join those to the whole.
part of intake

spec fn are_poses_named(chosen: [Size], file: Rig, poses: [Text]) -> Bool {
  chosen.size == poses.size and every pose, name in poses { chosen[pose] == pose_named(file, name) }
}

spec fn are_signed(
  file: Rig,
  now: Rig,
  copies: Map<PartId, PartId>,
  artists: Map<Text, Text>,
) -> Bool {
  every original, id in copies {
    now.parts.get(id) is some(part)
      and file.parts.get(original) is some(was)
      and artists.get(was.art.artist) == part.art.artist
  }
}

spec fn is_added_last(before: Rig, now: Rig, id: PartId) -> Bool {
  not before.parts.has(id)
    and keeps_other_parts(before, now, id)
    and every other, _ in before.parts { is_listed_before(now, other, id) }
}

spec fn dress_others_alike(a: Costume, b: Costume, copies: Map<PartId, PartId>) -> Bool {
  a.name == b.name and every id: PartId {
    copies.values().has(id)
      or (a.left_off.has(id) == b.left_off.has(id) and a.ramps.get(id) == b.ramps.get(id))
  }
}

spec fn has_paired_parents(file: Rig, top: PartId, pairs: Map<PartId, PartId>) -> Bool {
  pairs.has(top) and every id, _ in pairs {
    id == top or (file.parts.get(id)?.joint is some(joint) and pairs.has(joint.parent))
  }
}

spec fn redraws_only(a: Rig, b: Rig, redrawings: [Redrawing], unticked: [PartId]) -> Bool {
  a.poses == b.poses
    and (every id: PartId { a.parts.has(id) == b.parts.has(id) })
    and every id, was in a.parts {
      b.parts.get(id) is some(now)
        and identical(now, Part { ..was, art: now.art })
        and keeps_names(was.art, now.art)
        and (identical(now.art, was.art)
          or (not unticked.has(id) and any it in redrawings { it.id == id }))
    }
}

// Whether the only change is that some paired parts have more points.
spec fn gains_only_points(a: Rig, b: Rig, pairs: Map<PartId, PartId>) -> Bool {
  a.poses == b.poses
    and (every id: PartId { a.parts.has(id) == b.parts.has(id) })
    and every id, was in a.parts {
      b.parts.get(id) is some(now)
        and has_only_more_points(was, now)
        and (pairs.values().has(id) or identical(now.art, was.art))
    }
}

proof fn inherits_as_before(
  mine: Project,
  now: Project,
  updated: PartId?,
  variant: Variant,
  id: PartId,
) {
  require keeps_my_work(mine, now, updated) and has_its_chosen_ramps(mine)
  require mine.has(variant) and mine.rig.parts.has(id)
  decreases mine.rig.parts[id].depth
  claim inherited(now, variant.costume, id) == inherited(mine, variant.costume, id)
  claim every top: PartId {
    in_branch(now.rig, id, top) == in_branch(mine.rig, id, top)
      and (mine.rig.parts.has(top) or not in_branch(mine.rig, id, top))
  }

  claim is_updated(mine.rig, id, updated)
    or stands(now.rig, id, variant.pose) == stands(mine.rig, id, variant.pose)

  if mine.rig.parts[id].joint is some(joint) {
    inherits_as_before(mine, now, updated, variant, joint.parent)
  }
}

proof fn only_pairs_change(
  mine: Rig,
  between: Rig,
  now: Rig,
  target: PartId,
  pairs: Map<PartId, PartId>,
  redrawings: [Redrawing],
  unticked: [PartId],
) {
  require every _, id in pairs { in_branch(mine, id, target) }
  require every it in redrawings { pairs.values().has(it.id) }
  require redraws_only(mine, between, redrawings, unticked)
  require gains_only_points(between, now, pairs)
  claim keeps_parts(mine, now, target)
  claim every id, was in mine.parts {
    if unticked.has(id) { has_only_more_points(was, now.parts[id]) }
  }

  prove every id, _ in mine.parts {
    now.parts.has(id) and has_only_more_points(between.parts[id], now.parts[id])
  }
}

proof fn one_more_copy(
  file: Rig,
  before: Rig,
  now: Rig,
  earlier: Map<PartId, PartId>,
  copies: Map<PartId, PartId>,
  original: PartId,
  id: PartId,
) {
  require are_copies(file, before, earlier) and is_added_last(before, now, id)
  require every other, _ in earlier { may_precede(file, other, original) }
  require every other: PartId {
    copies.get(other) == if other == original { some(id) } else { earlier.get(other) }
  }

  require is_copy(file, original, now, id) and hangs_like(file, original, now, id, earlier)
  claim are_copies(file, now, copies)
}

spec fn is_copied_branch(file: Rig, now: Rig, copies: Map<PartId, PartId>, top: PartId) -> Bool {
  are_copies(file, now, copies) and brings_all_children(file, copies) and copies.has(top)
}

proof fn copy_stands_alike(
  file: Rig,
  now: Rig,
  copies: Map<PartId, PartId>,
  top: PartId,
  pose: Size,
  id: PartId,
) {
  require is_copied_branch(file, now, copies, top) and pose < now.poses.size
  require in_branch(file, id, top)
  decreases file.parts.get(id)?.depth else 0

  spec theirs = pose_named(file, now.poses[pose])
  spec place = stands_from(file, top, id, theirs)
  claim copies.has(id)
  claim stands(file, id, theirs) == nested(stands(file, top, theirs), place)
  claim stands(now, copies[id], pose) == nested(stands(now, copies[top], pose), place)
  claim now.parts[copies[id]].depth - now.parts[copies[top]].depth
    == file.parts[id].depth - file.parts[top].depth

  if id != top and file.parts[id].joint is some(joint) {
    copy_stands_alike(file, now, copies, top, pose, joint.parent)
  }
}

proof fn copies_stack_alike(
  file: Rig,
  now: Rig,
  copies: Map<PartId, PartId>,
  top: PartId,
  pose: Size,
  a: PartId,
  b: PartId,
) {
  require is_copied_branch(file, now, copies, top) and pose < now.poses.size
  require in_branch(file, a, top) and in_branch(file, b, top)
  decreases (file.parts.get(a)?.depth else 0) + (file.parts.get(b)?.depth else 0)
  claim copies.has(a) and copies.has(b)
  claim is_under(now, pose, copies[a], copies[b])
    == is_under(file, pose_named(file, now.poses[pose]), a, b)

  copy_stands_alike(file, now, copies, top, pose, a)
  copy_stands_alike(file, now, copies, top, pose, b)
  (first, second) = (file.parts[a].joint, file.parts[b].joint)
  if a != top and first is some(one) {
    copies_stack_alike(file, now, copies, top, pose, one.parent, b)
  }

  if b != top and second is some(other) {
    copies_stack_alike(file, now, copies, top, pose, a, other.parent)
  }

  if a != top and b != top and first is some(one) and second is some(other) {
    copies_stack_alike(file, now, copies, top, pose, one.parent, other.parent)
  }
}
