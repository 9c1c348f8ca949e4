// Why painting the parts in order gives what picture/seen.stet describes.
part of picture

proof fn dots_give_pixels(
  dots: [Dot],
  pixels: [Pixel],
  project: Project,
  variant: Variant,
  id: PartId,
) {
  require project.rig.parts.has(id) and dots.size == pixels.size

  spec art = project.rig.parts[id].art

  require every dot in dots { shade_in(art.grid, dot.at.x, dot.at.y) == dot.shade }
  require every at: Point {
    shade_in(art.grid, at.x, at.y) is none or any dot in dots { dot.at == at }
  }

  require every index, dot in dots {
    is_placed(pixels[index].at, project.rig, id, variant.pose, dot.at, art.pivot)
      and pixels[index].part == id
      and pixels[index].color
        == project.ramps[inherited(project, variant.costume, id).ramp].shades[dot.shade - 1]
  }

  claim are_pixels_of(pixels, project, variant, id)
}

// Whether these are all the pixels of the worn parts among `done`, from back to front.
spec fn is_painting_of(
  painted: [Pixel],
  project: Project,
  variant: Variant,
  done: [PartId],
) -> Bool {
  (every pixel in painted {
    done.has(pixel.part)
      and wears(project, variant.costume, pixel.part)
      and ink(project, variant, pixel.part, pixel.at) == pixel.color
  })
    and (every id in done {
      every at: Point {
        if paints(project, variant, id, at) {
          any pixel in painted { pixel.part == id and pixel.at == at }
        }
      }
    })
    and every j in 0..painted.size {
      every i in 0..j {
        painted[i].part == painted[j].part
          or is_under(project.rig, variant.pose, painted[i].part, painted[j].part)
      }
    }
}

// Where in the list the last pixel at a place is, or -1.
spec fn last_index(painted: [Pixel], at: Point) -> Int {
  claim -1 <= result < painted.size
  claim every later in result + 1..painted.size { painted[later].at != at }
  claim if result >= 0 {
    painted[result].at == at and topmost(painted, at) == painted[result]
  } else {
    topmost(painted, at) is none
  }

  last = painted.last() else return -1
  if last.at == at { painted.size - 1 } else { last_index(painted[..painted.size - 1], at) }
}

proof fn last_painted_is_seen(
  picture: Picture,
  project: Project,
  variant: Variant,
  order: [PartId],
) {
  require every id: PartId { order.has(id) == project.rig.parts.has(id) }
  require is_painting_of(picture.painted, project, variant, order)
  require every at: Point { picture.visible.get(at) == topmost(picture.painted, at) }
  claim is_picture_of(picture, project, variant)

  spec painted = picture.painted
  prove every at: Point {
    every id: PartId {
      if paints(project, variant, id, at) {
        any pixel in painted { pixel.part == id and pixel.at == at }
      }
    }
  } by {
    prove order.has(id)
  }

  prove every at: Point {
    every id: PartId {
      if paints(project, variant, id, at) { picture.visible.has(at) }
    }
  } by {
    prove last_index(painted, at) >= 0
  }

  prove every at, pixel in picture.visible {
    pixel.at == at
      and ink(project, variant, pixel.part, at) == pixel.color
      and shows(project, variant, pixel.part, at)
  } by {
    spec last = last_index(painted, at)
    prove last >= 0 and painted[last] == pixel
    prove every i in 0..painted.size {
      if painted[i].at == at {
        painted[i].part == pixel.part
          or is_under(project.rig, variant.pose, painted[i].part, pixel.part)
      }
    }
  }

  prove every at: Point {
    every id: PartId {
      if shows(project, variant, id, at) { picture.visible.get(at)?.part == id }
    }
  } by {
    prove picture.visible.has(at)
    prove shows(project, variant, picture.visible[at].part, at)
    one_is_under(project.rig, variant.pose, id, picture.visible[at].part)
  }
}

proof fn seen_parts_have_pixels(picture: Picture, project: Project, variant: Variant, id: PartId) {
  require is_picture_of(picture, project, variant)
  claim is_seen(project, variant, id) == any _, pixel in picture.visible { pixel.part == id }
}

pub proof fn inherits_alike(a: Project, in_a: Variant, b: Project, in_b: Variant, id: PartId) {
  require is_same_pose(a.rig, in_a.pose, b.rig, in_b.pose)
  require identical(a.ramps, b.ramps)
    and identical(a.costumes.get(in_a.costume), b.costumes.get(in_b.costume))
  decreases a.rig.parts.get(id)?.depth else 0
  claim stands(a.rig, id, in_a.pose) == stands(b.rig, id, in_b.pose)
  claim inherited(a, in_a.costume, id) == inherited(b, in_b.costume, id)

  if a.rig.parts.get(id)?.joint is some(joint) { inherits_alike(a, in_a, b, in_b, joint.parent) }
}
