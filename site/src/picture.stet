// Composes a variant into pixels, and says which of them can be seen.
import colors { Color }
import ./exact { nested, upright }
import ./geometry { Frame, Point }
import ./grid { Dot, shade_in }
import ./parts { Joint, PartId }
import ./project { Project, Variant, inherited, wears }
import ./rig {
  Rig, branches_alike, is_back_to_front, is_same_pose, is_under, one_is_under, stacks_alike, stands,
}

part picture/credits
part picture/seen
part proofs/picture

pub data Pixel { at: Point, part: PartId, color: Color }

// `painted` has every pixel from back to front, and `visible` has what's seen at each place.
pub type Picture { pub readonly painted: List<Pixel>, pub readonly visible: Map<Point, Pixel> }
  claim every at, pixel in @visible { pixel.at == at }

pub fn Picture.new(painted: [Pixel]) -> Picture {
  claim result.painted == painted
  claim every at: Point { result.visible.get(at) == topmost(painted, at) }

  var visible = Map<Point, Pixel>()
  for pixel in painted { visible[pixel.at] = pixel }

  Picture { painted, visible }
}

// The last pixel that was painted at a place.
pub spec fn topmost(painted: [Pixel], at: Point) -> Pixel? {
  last = try painted.last()
  if last.at == at { last } else { topmost(painted[..painted.size - 1], at) }
}

pub fn compose(project: Project, variant: Variant) -> Picture {
  require project.has(variant)
  claim is_picture_of(result, project, variant)

  order = project.rig.paint_order(variant.pose)
  var painted = List<Pixel>()
  for done, id in order {
    invariant is_painting_of(painted, project, variant, order[..done])

    if project.is_worn(id, variant.costume) { painted.append(pixels_of(project, id, variant)) }
  }

  picture = Picture(painted)
  proof last_painted_is_seen(picture, project, variant, order)
  picture
}

// All of one part's pixels, including any that other parts will cover.
pub fn pixels_of(project: Project, id: PartId, variant: Variant) -> List<Pixel> {
  require project.rig.parts.has(id) and project.has(variant)
  claim are_pixels_of(result, project, variant, id)

  // Each dot of the drawing is one whole pixel, whose place depends only on where the part stands.
  spec drawing = project.rig.parts[id].art
  claim result.size == drawing.grid.dots().size
  claim every index, dot in drawing.grid.dots() {
    is_placed(result[index].at, project.rig, id, variant.pose, dot.at, drawing.pivot)
      and result[index].part == id
  }

  art = project.rig.parts[id].art
  frame = project.rig.frame(id, variant.pose)
  ramp = project.ramp_of(id, variant.costume)
  dots = art.grid.dots()
  pixels = dots.map(dot => {
    Pixel { at: frame.place(dot.at.minus(art.pivot)), part: id, color: ramp.color(dot.shade) }
  })

  proof dots_give_pixels(dots, pixels, project, variant, id)
  pixels
}

pub spec fn is_placed(
  at: Point,
  rig: Rig,
  id: PartId,
  pose: Size,
  cell: Point,
  pivot: Point,
) -> Bool {
  place = nested(stands(rig, id, pose), upright(cell.x - pivot.x, cell.y - pivot.y))
  at.x == place.x and at.y == place.y
}

// Hanging `moved` elsewhere, with its position held, shifts no pixel of any part, in any variant.
pub fn rehanging_shifts_no_pixel(
  project: Project,
  moved: PartId,
  joint: Joint?,
  before: PartId?,
  id: PartId,
  variant: Variant,
) -> (List<Pixel>, List<Pixel>) {
  require project.rig.parts.has(moved) and project.rig.has_joint(joint)
  require project.rig.parts.has(id) and variant.pose < project.rig.poses.size
  claim if succeeds {
    result.0.size == result.1.size
      and every i in 0..result.0.size { result.0[i].at == result.1[i].at }
  }

  var after = copy project
  after.rig.hang(moved, joint, before, true)
  (pixels_of(project, id, variant), pixels_of(after, id, variant))
}

// A part's pixels as its artist sees them, at their cells in its own grid.
pub fn drawing_of(project: Project, id: PartId, costume: Size) -> List<Pixel> {
  ramp = project.ramp_of(id, costume)
  dots = project.rig.parts[id].art.grid.dots()
  dots.map(dot => Pixel { at: dot.at, part: id, color: ramp.color(dot.shade) })
}

// How many pixels can be seen of each part that has any.
pub fn Picture.visible_counts(self) -> Map<PartId, Int> {
  claim every id: PartId {
    result.has(id) == any _, pixel in @visible { pixel.part == id }
  }

  var counts = Map<PartId, Int>()
  for _, pixel in @visible { counts.increment(pixel.part) }

  counts
}

// The parts that are painted, and then completely covered.
pub fn Picture.hidden_parts(self) -> Set<PartId> {
  claim every id: PartId {
    result.has(id)
      == ((any pixel in @painted { pixel.part == id })
        and every _, seen in @visible { seen.part != id })
  }

  counts = @visible_counts()
  Set.of(@painted.map(pixel => pixel.part).filter(id => not counts.has(id)))
}
