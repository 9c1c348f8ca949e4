// Flipping a branch where it stands, within the box around its pixels.
import ./geometry { Direction, Mirror, Motion, Point }
import ./grid { shade_in }
import ./names
import ./parts { PartId }
import ./picture { inherits_alike, is_seen, pixels_of, shows, source_of }
import ./project { Project, Variant, wears }
import ./ramp { Shade }
import ./rig {
  Rig, Scope, branch_is_painted_whole, branches_alike, differ_only_in_frames, follows, in_branch,
  is_same_pose, is_under, keeps_other_poses, mounted, one_is_under, same_place_same_stance,
  stacks_alike, stands,
}

part in_place/box
part proofs/in_place

// Gives the poses of the scope that have no box in this costume, and so are left as they were.
pub fn flip(
  edit project: Project,
  top: PartId,
  direction: Direction,
  scope: Scope,
  costume: Size,
) -> List<Size> {
  require project.rig.parts.has(top) and costume < project.costumes.size
  spec was = old project

  // Only this part's flips and offset change, and only in the scope's poses.
  claim projects_differ_only_in_frames(was, project, top)
  claim keeps_other_poses(was.rig, project.rig, scope)

  // Nothing outside the branch moves, in any pose.
  claim every id, _ in was.rig.parts {
    every pose in 0..was.rig.poses.size {
      in_branch(was.rig, id, top) or stands(project.rig, id, pose) == stands(was.rig, id, pose)
    }
  }

  // Each of those poses is mirrored within its own box, if it has one.
  claim every pose in 0..was.rig.poses.size {
    if scope.has(pose) {
      is_flipped(was, project, top, direction, Variant { pose, costume })
    }
  }

  claim every pose: Size {
    result.has(pose)
      == (pose < was.rig.poses.size
        and scope.has(pose)
        and not has_box(was, top, direction, Variant { pose, costume }))
  }

  // So long as any of the branch can be seen, it has a box.
  claim every pose in result { is_unseen(was, top, Variant { pose, costume }) }

  var motions = List<Motion?>(), boxless = List<Size>()
  for pose in 0..project.rig.poses.size {
    invariant motions.size == pose and every done in 0..pose {
      if scope.has(done) {
        is_motion_for(motions[done], project, top, direction, Variant { pose: done, costume })
      } else {
        motions[done] is none
      }
    }

    invariant every done: Size {
      boxless.has(done) == (done < pose and scope.has(done) and motions[done] is none)
    }

    mirror = if scope.has(pose) {
      mirror_for(project, top, direction, Variant { pose, costume })
    } else {
      none
    }

    motions.push(mirror.map(it => Motion.reflect(it)))
    if scope.has(pose) and mirror is none { boxless.push(pose) }
  }

  project.rig.move_each(top, motions)
  prove every pose in 0..was.rig.poses.size {
    if scope.has(pose) {
      is_flipped(was, project, top, direction, Variant { pose, costume })
        and has_box(was, top, direction, Variant { pose, costume }) == (motions[pose] is not none)
    }
  } by {
    motion_flips(was, project, top, direction, Variant { pose, costume }, motions[pose])
  }

  boxless
}

// Covered pixels count toward the box, or a second flip could find another box, and not undo the
// first. For that reason too, a hidden branch has a box if the flip would uncover some of it.
fn mirror_for(project: Project, top: PartId, direction: Direction, variant: Variant) -> Mirror? {
  require project.rig.parts.has(top) and project.has(variant)
  claim every mirror: Mirror {
    (result == mirror) == (mirror.direction == direction and is_box(project, top, mirror, variant))
  }

  claim if result is none { is_unseen(project, top, variant) }

  proof uncovered_if_seen(project, top, variant)
  filled = places_of(project, project.rig.branch(top), variant)
  prove every place: Place {
    is_among(filled, place) == fills(project, top, variant, place)
  }

  lines = filled.map(at => direction.line_of(at))
  mirror = Mirror { direction, first: try lines.min(), last: try lines.max() }
  prove every at in filled {
    fills(project, top, variant, place_of(at))
      and line_at(direction, place_of(at)) == direction.line_of(at)
  }

  prove spans(project, top, mirror, variant)

  in_front = places_of(project, in_front_of(project, top, variant.pose), variant)
  prove every place: Place {
    is_among(in_front, place) == is_covered(project, top, variant, place)
  }

  covered = Set.of(in_front)
  prove every at: Point {
    covered.has(at) == is_covered(project, top, variant, place_of(at))
  }

  stays_hidden = filled.all(at => covered.has(at) and covered.has(mirror.frame().place(at)))
  prove stays_hidden == every at in filled {
    is_covered(project, top, variant, place_of(at))
      and is_covered(project, top, variant, opposite(mirror, place_of(at)))
  }

  prove stays_hidden != is_box(project, top, mirror, variant)
  if stays_hidden { none } else { mirror }
}

// The parts that are painted after a branch.
fn in_front_of(project: Project, top: PartId, pose: Size) -> List<PartId> {
  require project.rig.parts.has(top) and pose < project.rig.poses.size
  claim every id: PartId { result.has(id) == is_in_front(project.rig, pose, id, top) }

  order = project.rig.paint_order(pose)
  position = order.find(top) else panic("every part is painted")
  prove every id in order[..position] { not is_under(project.rig, pose, top, id) } by {
    one_is_under(project.rig, pose, top, id)
  }

  order[position..].filter(id => not project.rig.is_in_branch(id, top))
}

// Where those of the parts that are worn have pixels.
fn places_of(project: Project, ids: [PartId], variant: Variant) -> List<Point> {
  require project.has(variant) and ids.all(id => project.rig.parts.has(id))
  claim every place: Place {
    is_among(result, place) == any id in ids { has_pixel(project, variant, id, place) }
  }

  var places = List<Point>()
  for id in ids {
    if project.is_worn(id, variant.costume) {
      places.append(pixels_of(project, id, variant).map(pixel => pixel.at))
    }
  }

  places
}

// Says why `flip` found no box in these poses.
pub fn explain(project: Project, top: PartId, boxless: [Size], costume: Size) -> Text {
  require not boxless.is_empty()

  (name, outfit) = (project.rig.name_of(top), project.costumes[costume].name)
  variant = Variant { pose: boxless[0], costume }
  if not project.is_worn(top, costume) {
    "{name} is left off in {outfit}, so there's nothing to flip in place."
  } else if places_of(project, project.rig.branch(top), variant).is_empty() {
    "{name} and its branch have no pixels in {outfit}, so there's nothing to flip in place."
  } else {
    poses = names.listed(boxless.map(pose => copy project.rig.poses[pose]))
    "{name} is completely hidden in {poses}, so it wasn't flipped there."
  }
}

// Flipping in place twice gives back the very same project, and so the same picture of every
// variant.
pub fn flipping_in_place_twice_restores(
  project: Project,
  top: PartId,
  direction: Direction,
  scope: Scope,
  costume: Size,
) -> Project {
  require project.rig.parts.has(top) and costume < project.costumes.size
  claim identical(result, project)

  var flipped = copy project
  _ = flip(edit flipped, top, direction, scope, costume)
  spec once = flipped
  _ = flip(edit flipped, top, direction, scope, costume)
  prove differ_only_in_frames(project.rig, flipped.rig, top)
  prove every pose in 0..project.rig.poses.size {
    flipped.rig.parts[top].stances[pose] == project.rig.parts[top].stances[pose]
  } by {
    if scope.has(pose) {
      second_flip_undoes_first(project, once, flipped, top, direction, Variant { pose, costume })
    }
  }

  flipped
}
