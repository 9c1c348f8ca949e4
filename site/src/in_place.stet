// Flipping a branch where it stands, within the box around its pixels.
import ./geometry { Direction, Mirror, Motion, Point }
import ./names
import ./parts { PartId }
import ./picture { pixels_of }
import ./project { Project, Variant }
import ./rig { Scope }

// Gives the poses of the scope that have no box in this costume, and so are left as they were.
pub fn flip(
  edit project: Project,
  top: PartId,
  direction: Direction,
  scope: Scope,
  costume: Size,
) -> List<Size> {
  require project.rig.parts.has(top) and costume < project.costumes.size

  var motions = List<Motion?>(), boxless = List<Size>()
  for pose in 0..project.rig.poses.size {
    mirror = if scope.has(pose) {
      mirror_for(project, top, direction, Variant { pose, costume })
    } else {
      none
    }

    motions.push(mirror.map(it => Motion.reflect(it)))
    if scope.has(pose) and mirror is none { boxless.push(pose) }
  }

  project.rig.move_each(top, motions)
  boxless
}

// Covered pixels count toward the box, or a second flip could find another box, and not undo the
// first. For that reason too, a hidden branch has a box if the flip would uncover some of it.
fn mirror_for(project: Project, top: PartId, direction: Direction, variant: Variant) -> Mirror? {
  require project.rig.parts.has(top) and project.has(variant)

  filled = places_of(project, project.rig.branch(top), variant)
  lines = filled.map(at => direction.line_of(at))
  mirror = Mirror { direction, first: try lines.min(), last: try lines.max() }

  covered = Set.of(places_of(project, in_front_of(project, top, variant.pose), variant))
  stays_hidden = filled.all(at => covered.has(at) and covered.has(mirror.frame().place(at)))
  if stays_hidden { none } else { mirror }
}

// The parts that are painted after a branch.
fn in_front_of(project: Project, top: PartId, pose: Size) -> List<PartId> {
  require project.rig.parts.has(top) and pose < project.rig.poses.size

  order = project.rig.paint_order(pose)
  position = order.find(top) else panic("every part is painted")
  order[position..].filter(id => not project.rig.is_in_branch(id, top))
}

// Where those of the parts that are worn have pixels.
fn places_of(project: Project, ids: [PartId], variant: Variant) -> List<Point> {
  require project.has(variant) and ids.all(id => project.rig.parts.has(id))

  var places = List<Point>()
  for id in ids {
    if project.is_worn(id, variant.costume) {
      places.append(pixels_of(project, id, variant).map(pixel => pixel.at))
    }
  }

  places
}

// Says why `flip` found no box in these poses.
pub fn explain(project: Project, top: PartId, boxless: [Size], costume: Size) -> Text {
  require not boxless.is_empty()

  (name, outfit) = (project.rig.name_of(top), project.costumes[costume].name)
  variant = Variant { pose: boxless[0], costume }
  if not project.is_worn(top, costume) {
    "{name} is left off in {outfit}, so there's nothing to flip in place."
  } else if places_of(project, project.rig.branch(top), variant).is_empty() {
    "{name} and its branch have no pixels in {outfit}, so there's nothing to flip in place."
  } else {
    poses = names.listed(boxless.map(pose => copy project.rig.poses[pose]))
    "{name} is completely hidden in {poses}, so it wasn't flipped there."
  }
}
