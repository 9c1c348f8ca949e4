// Why a second flip in place finds the box of the first.
part of in_place

spec fn is_among(points: [Point], place: Place) -> Bool {
  any at in points { place_of(at) == place }
}

spec fn is_motion_for(
  motion: Motion?,
  project: Project,
  top: PartId,
  direction: Direction,
  variant: Variant,
) -> Bool {
  (motion is none or motion is some(:reflect(_))) and every mirror: Mirror {
    (motion == Motion.reflect(mirror))
      == (mirror.direction == direction and is_box(project, top, mirror, variant))
  }
}

proof fn motion_flips(
  a: Project,
  b: Project,
  top: PartId,
  direction: Direction,
  variant: Variant,
  motion: Motion?,
) {
  require is_motion_for(motion, a, top, direction, variant)
  require every id, _ in a.rig.parts { follows(a.rig, b.rig, top, motion, id, variant.pose) }
  require if motion is none { is_same_pose(a.rig, variant.pose, b.rig, variant.pose) }
  claim is_flipped(a, b, top, direction, variant)
  claim has_box(a, top, direction, variant) == (motion is not none)
}

proof fn uncovered_if_seen(project: Project, top: PartId, variant: Variant) {
  claim is_unseen(project, top, variant) or any place: Place {
    fills(project, top, variant, place) and not is_covered(project, top, variant, place)
  }

  prove every id: PartId {
    every at: Point {
      if in_branch(project.rig, id, top) and shows(project, variant, id, at) {
        fills(project, top, variant, place_of(at))
          and not is_covered(project, top, variant, place_of(at))
      }
    }
  } by {
    prove every other: PartId {
      if has_pixel(project, variant, other, place_of(at)) {
        not is_in_front(project.rig, variant.pose, other, top)
      }
    } by {
      if not in_branch(project.rig, other, top) {
        branch_is_painted_whole(project.rig, variant.pose, top, id, other)
        one_is_under(project.rig, variant.pose, id, other)
      }
    }
  }
}

proof fn dressed_as_before(a: Project, b: Project, top: PartId, variant: Variant, id: PartId) {
  require projects_differ_only_in_frames(a, b, top)
  claim in_branch(a.rig, id, top) == in_branch(b.rig, id, top)
  claim wears(a, variant.costume, id) == wears(b, variant.costume, id)
  claim is_in_front(a.rig, variant.pose, id, top) == is_in_front(b.rig, variant.pose, id, top)

  branches_alike(a.rig, b.rig, id)
  stacks_alike(a.rig, variant.pose, b.rig, variant.pose, top, id)
}

proof fn branch_is_mirrored(
  a: Project,
  b: Project,
  top: PartId,
  mirror: Mirror,
  variant: Variant,
  place: Place,
) {
  require projects_differ_only_in_frames(a, b, top)
    and is_mirrored(a.rig, b.rig, top, mirror, variant.pose)
  claim fills(b, top, variant, place) == fills(a, top, variant, opposite(mirror, place))
  claim is_covered(b, top, variant, place) == is_covered(a, top, variant, place)

  prove every id: PartId {
    in_branch(a.rig, id, top) == in_branch(b.rig, id, top)
      and is_in_front(a.rig, variant.pose, id, top) == is_in_front(b.rig, variant.pose, id, top)
      and has_pixel(b, variant, id, place) == has_pixel(
        a,
        variant,
        id,
        if in_branch(a.rig, id, top) { opposite(mirror, place) } else { place },
      )
  } by {
    dressed_as_before(a, b, top, variant, id)
    pixels_are_mirrored(a.rig, b.rig, top, mirror, variant.pose, id, place)
  }
}

proof fn same_box_again(a: Project, b: Project, top: PartId, mirror: Mirror, variant: Variant) {
  require projects_differ_only_in_frames(a, b, top)
    and is_mirrored(a.rig, b.rig, top, mirror, variant.pose)
  require is_box(a, top, mirror, variant)
  claim is_box(b, top, mirror, variant)

  box_stays(a, b, top, mirror, variant, mirror)
  prove every place: Place {
    fills(a, top, variant, place) == fills(b, top, variant, opposite(mirror, place))
      and is_covered(a, top, variant, place) == is_covered(b, top, variant, place)
  } by {
    branch_is_mirrored(a, b, top, mirror, variant, place)
    branch_is_mirrored(a, b, top, mirror, variant, opposite(mirror, place))
  }
}

proof fn same_pose_same_box(
  a: Project,
  b: Project,
  top: PartId,
  direction: Direction,
  variant: Variant,
) {
  require projects_differ_only_in_frames(a, b, top)
    and is_same_pose(a.rig, variant.pose, b.rig, variant.pose)
  claim has_box(a, top, direction, variant) == has_box(b, top, direction, variant)

  prove every id: PartId {
    in_branch(a.rig, id, top) == in_branch(b.rig, id, top)
      and is_in_front(a.rig, variant.pose, id, top) == is_in_front(b.rig, variant.pose, id, top)
      and every place: Place {
        has_pixel(a, variant, id, place) == has_pixel(b, variant, id, place)
      }
  } by {
    dressed_as_before(a, b, top, variant, id)
    inherits_alike(a, variant, b, variant, id)
  }

  prove every mirror: Mirror {
    is_box(a, top, mirror, variant) == is_box(b, top, mirror, variant)
  }
}

proof fn mirrored_twice(a: Rig, b: Rig, c: Rig, top: PartId, mirror: Mirror, pose: Size) {
  require differ_only_in_frames(a, b, top)
    and differ_only_in_frames(b, c, top)
    and pose < a.poses.size
  require is_mirrored(a, b, top, mirror, pose) and is_mirrored(b, c, top, mirror, pose)
  claim a.parts[top].stances[pose] == c.parts[top].stances[pose]

  spec joint = a.parts[top].joint
  prove mounted(b, joint, pose) == mounted(a, joint, pose)
  prove mounted(c, joint, pose) == mounted(b, joint, pose)
  prove stands(c, top, pose) == stands(a, top, pose)
  same_place_same_stance(a, c, top, pose)
}

proof fn second_flip_undoes_first(
  a: Project,
  b: Project,
  c: Project,
  top: PartId,
  direction: Direction,
  variant: Variant,
) {
  require projects_differ_only_in_frames(a, b, top)
    and projects_differ_only_in_frames(b, c, top)
    and a.has(variant)
  require is_flipped(a, b, top, direction, variant) and is_flipped(b, c, top, direction, variant)
  claim a.rig.parts[top].stances[variant.pose] == c.rig.parts[top].stances[variant.pose]

  prove every mirror: Mirror {
    if mirror.direction == direction and is_box(a, top, mirror, variant) {
      a.rig.parts[top].stances[variant.pose] == c.rig.parts[top].stances[variant.pose]
    }
  } by {
    same_box_again(a, b, top, mirror, variant)
    mirrored_twice(a.rig, b.rig, c.rig, top, mirror, variant.pose)
  }

  if not has_box(a, top, direction, variant) { same_pose_same_box(a, b, top, direction, variant) }
}
