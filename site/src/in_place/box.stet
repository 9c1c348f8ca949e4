// What a flip in place does, said in terms of the project alone.
part of in_place

// A place on the stage. Unlike a Point, it can always be mirrored without overflowing.
spec data Place { x: Int, y: Int }

spec fn place_of(at: Point) -> Place { Place { x: at.x, y: at.y } }

spec fn line_at(direction: Direction, place: Place) -> Int {
  if direction == :left_to_right { place.x } else { place.y }
}

// The place that's as far from the mirror's last line as this one is from its first.
spec fn opposite(mirror: Mirror, place: Place) -> Place {
  line = mirror.last - (line_at(mirror.direction, place) - mirror.first)
  if mirror.direction == :left_to_right {
    Place { ..place, x: line }
  } else {
    Place { ..place, y: line }
  }
}

// The shade that a part has at a place, whether or not it's worn or covered.
spec fn shade_of(rig: Rig, pose: Size, id: PartId, place: Place) -> Shade? {
  part = try rig.parts.get(id)
  cell = source_of(rig, pose, id, place.x, place.y)
  shade_in(part.art.grid, cell.x, cell.y)
}

spec fn has_pixel(project: Project, variant: Variant, id: PartId, place: Place) -> Bool {
  wears(project, variant.costume, id) and shade_of(project.rig, variant.pose, id, place) is not none
}

spec fn fills(project: Project, top: PartId, variant: Variant, place: Place) -> Bool {
  any id: PartId {
    in_branch(project.rig, id, top) and has_pixel(project, variant, id, place)
  }
}

spec fn is_in_front(rig: Rig, pose: Size, id: PartId, top: PartId) -> Bool {
  not in_branch(rig, id, top) and is_under(rig, pose, top, id)
}

spec fn is_covered(project: Project, top: PartId, variant: Variant, place: Place) -> Bool {
  any id: PartId {
    is_in_front(project.rig, variant.pose, id, top) and has_pixel(project, variant, id, place)
  }
}

// Whether a mirror's two lines are the first and the last in which the branch has a pixel.
spec fn spans(project: Project, top: PartId, mirror: Mirror, variant: Variant) -> Bool {
  (every place: Place {
    if fills(project, top, variant, place) {
      mirror.first <= line_at(mirror.direction, place) <= mirror.last
    }
  })
    and (any place: Place {
      fills(project, top, variant, place) and line_at(mirror.direction, place) == mirror.first
    })
    and any place: Place {
      fills(project, top, variant, place) and line_at(mirror.direction, place) == mirror.last
    }
}

// It's the branch's box if some pixel is uncovered, either where it is or where it would land.
spec fn is_box(project: Project, top: PartId, mirror: Mirror, variant: Variant) -> Bool {
  spans(project, top, mirror, variant) and any place: Place {
    fills(project, top, variant, place)
      and not (is_covered(project, top, variant, place)
        and is_covered(project, top, variant, opposite(mirror, place)))
  }
}

spec fn has_box(project: Project, top: PartId, direction: Direction, variant: Variant) -> Bool {
  any mirror: Mirror {
    mirror.direction == direction and is_box(project, top, mirror, variant)
  }
}

spec fn is_unseen(project: Project, top: PartId, variant: Variant) -> Bool {
  every id: PartId {
    not (in_branch(project.rig, id, top) and is_seen(project, variant, id))
  }
}

spec fn projects_differ_only_in_frames(a: Project, b: Project, top: PartId) -> Bool {
  differ_only_in_frames(a.rig, b.rig, top)
    and a.title == b.title
    and identical(a.ramps, b.ramps)
    and identical(a.costumes, b.costumes)
}

// Whether the whole branch is mirrored, with any parts that are left off, and the rest has stayed.
spec fn is_mirrored(a: Rig, b: Rig, top: PartId, mirror: Mirror, pose: Size) -> Bool {
  every id, _ in a.parts { follows(a, b, top, Motion.reflect(mirror), id, pose) }
}

// Whether a pose is mirrored within its box, or has none and is as it was.
spec fn is_flipped(
  a: Project,
  b: Project,
  top: PartId,
  direction: Direction,
  variant: Variant,
) -> Bool {
  (every mirror: Mirror {
    if mirror.direction == direction and is_box(a, top, mirror, variant) {
      is_mirrored(a.rig, b.rig, top, mirror, variant.pose)
    }
  })
    and (has_box(a, top, direction, variant)
      or is_same_pose(a.rig, variant.pose, b.rig, variant.pose))
}

// In every costume, each shade of the branch goes to the opposite place, and no other part's moves.
pub proof fn pixels_are_mirrored(
  a: Rig,
  b: Rig,
  top: PartId,
  mirror: Mirror,
  pose: Size,
  id: PartId,
  place: Place,
) {
  require differ_only_in_frames(a, b, top) and is_mirrored(a, b, top, mirror, pose)
  claim shade_of(b, pose, id, place)
    == shade_of(a, pose, id, if in_branch(a, id, top) { opposite(mirror, place) } else { place })
}

// The branch takes up the same columns and rows as before, so its box is the same both ways.
pub proof fn box_stays(
  a: Project,
  b: Project,
  top: PartId,
  mirror: Mirror,
  variant: Variant,
  sides: Mirror,
) {
  require projects_differ_only_in_frames(a, b, top)
    and is_mirrored(a.rig, b.rig, top, mirror, variant.pose)
  require spans(a, top, mirror, variant) and spans(a, top, sides, variant)
  claim spans(b, top, sides, variant)

  prove every place: Place {
    fills(b, top, variant, place) == fills(a, top, variant, opposite(mirror, place))
      and fills(a, top, variant, place) == fills(b, top, variant, opposite(mirror, place))
  } by {
    branch_is_mirrored(a, b, top, mirror, variant, place)
    branch_is_mirrored(a, b, top, mirror, variant, opposite(mirror, place))
  }

  prove sides.direction != mirror.direction or sides == mirror
}
