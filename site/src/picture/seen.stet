// What can be seen in a variant, said in terms of the project alone. Nothing here paints, so the
// claims about pictures, credits and sheets can all be held against it.
part of picture

// The cell of a part's grid that lands on a place. It may be far outside the grid.
pub spec data Source { x: Int, y: Int }

pub spec fn source_of(rig: Rig, pose: Size, id: PartId, x: Int, y: Int) -> Source {
  pivot = rig.parts.get(id)?.art.pivot else Point {}
  place = stands(rig, id, pose)
  across = if place.flips_x { place.x - x } else { x - place.x }
  down = if place.flips_y { place.y - y } else { y - place.y }
  if place.swaps {
    Source { x: pivot.x + down, y: pivot.y + across }
  } else {
    Source { x: pivot.x + across, y: pivot.y + down }
  }
}

// The color that a part has at a place, whether or not it's worn or covered.
pub spec fn ink(project: Project, variant: Variant, id: PartId, at: Point) -> Color? {
  part = try project.rig.parts.get(id)
  cell = source_of(project.rig, variant.pose, id, at.x, at.y)
  shade = try shade_in(part.art.grid, cell.x, cell.y)
  project.ramps[inherited(project, variant.costume, id).ramp].shades[shade - 1]
}

pub spec fn paints(project: Project, variant: Variant, id: PartId, at: Point) -> Bool {
  wears(project, variant.costume, id) and ink(project, variant, id, at) is not none
}

// A part shows where it's painted, and every other part that's painted there is under it.
pub spec fn shows(project: Project, variant: Variant, id: PartId, at: Point) -> Bool {
  paints(project, variant, id, at) and every other: PartId {
    other == id
      or not paints(project, variant, other, at)
      or is_under(project.rig, variant.pose, other, id)
  }
}

pub spec fn are_pixels_of(pixels: [Pixel], project: Project, variant: Variant, id: PartId) -> Bool {
  (every pixel in pixels {
    pixel.part == id and ink(project, variant, id, pixel.at) == pixel.color
  })
    and every at: Point {
      ink(project, variant, id, at) is none or any pixel in pixels { pixel.at == at }
    }
}

// Each place has the part that shows there, in its color, and is empty only if nothing is painted.
pub spec fn is_picture_of(picture: Picture, project: Project, variant: Variant) -> Bool {
  (every at: Point {
    every id: PartId {
      (picture.visible.get(at)?.part == id) == shows(project, variant, id, at)
    }
  })
    and (every at, pixel in picture.visible {
      pixel.at == at and ink(project, variant, pixel.part, at) == pixel.color
    })
    and (every pixel in picture.painted { paints(project, variant, pixel.part, pixel.at) })
    and every at: Point {
      every id: PartId {
        if paints(project, variant, id, at) {
          picture.visible.has(at)
            and any pixel in picture.painted { pixel.part == id and pixel.at == at }
        }
      }
    }
}

pub spec fn is_seen(project: Project, variant: Variant, id: PartId) -> Bool {
  any at: Point { shows(project, variant, id, at) }
}

// Whether these are just the artists of the parts that are seen, with none named twice.
pub spec fn are_credited(artists: [Text], project: Project, variant: Variant) -> Bool {
  (every id, part in project.rig.parts {
    if is_seen(project, variant, id) { artists.has(part.art.artist) }
  })
    and (every artist in artists {
      any id: PartId {
        drew(artist, id, project.rig) and is_seen(project, variant, id)
      }
    })
    and every j in 0..artists.size {
      every i in 0..j { artists[i] != artists[j] }
    }
}

// A pose that's been left as it was shows the same part at every place, in the same color. This
// joins the claims that an edit keeps the other poses to the pictures of those poses.
pub proof fn same_pose_looks_the_same(
  a: Project,
  in_a: Variant,
  b: Project,
  in_b: Variant,
  id: PartId,
  at: Point,
) {
  require is_same_pose(a.rig, in_a.pose, b.rig, in_b.pose)
  require identical(a.ramps, b.ramps)
    and identical(a.costumes.get(in_a.costume), b.costumes.get(in_b.costume))
  claim shows(a, in_a, id, at) == shows(b, in_b, id, at)
  claim ink(a, in_a, id, at) == ink(b, in_b, id, at)

  prove every other: PartId {
    ink(a, in_a, other, at) == ink(b, in_b, other, at)
      and paints(a, in_a, other, at) == paints(b, in_b, other, at)
      and is_under(a.rig, in_a.pose, other, id) == is_under(b.rig, in_b.pose, other, id)
  } by {
    inherits_alike(a, in_a, b, in_b, other)
    branches_alike(a.rig, b.rig, other)
    stacks_alike(a.rig, in_a.pose, b.rig, in_b.pose, other, id)
  }
}

// A part is reported as hidden just when it's painted somewhere, and shows nowhere.
pub proof fn hidden_parts_show_nowhere(
  picture: Picture,
  project: Project,
  variant: Variant,
  id: PartId,
) {
  require is_picture_of(picture, project, variant)
  claim if picture.hidden_parts() returns hidden {
    hidden.has(id)
      == ((any at: Point { paints(project, variant, id, at) })
        and not is_seen(project, variant, id))
  }

  seen_parts_have_pixels(picture, project, variant, id)
}
