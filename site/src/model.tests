// A slow model of what a project looks like. It reads the project's fields, and calls none of the
// page's code for geometry, stacking, ramps or merges.
import colors { Color }
import ./geometry { Direction, Point }
import ./merges { Seam }
import ./parts { PartId, RampId }
import ./picture { Credit, Pixel }
import ./project { Project, Variant }
import ./rig { Rig }

// From the root down to the part.
pub fn path_to(rig: Rig, id: PartId) -> List<PartId> {
  joint = rig.parts[id].joint else return [id]
  path_to(rig, joint.parent) + [id]
}

// Carries one cell into its parent's grid, and so on up to the stage.
fn carried(rig: Rig, id: PartId, pose: Size, cell: Point) -> Point {
  part = rig.parts[id]
  frame = part.stances[pose].frame
  var x = cell.x - part.art.pivot.x, y = cell.y - part.art.pivot.y
  if frame.orientation.swaps { (x, y) = (y, x) }
  x = frame.origin.x + if frame.orientation.flips_x { -x } else { x }
  y = frame.origin.y + if frame.orientation.flips_y { -y } else { y }

  joint = part.joint else return Point(x, y)
  parent = rig.parts[joint.parent].art
  hook = if joint.anchor is some(anchor) { parent.anchors[anchor].at } else { parent.pivot }
  carried(rig, joint.parent, pose, Point(hook.x + x, hook.y + y))
}

// Of two parts, the one whose list is greater is in front.
fn nearness(rig: Rig, id: PartId, pose: Size) -> List<Int> {
  var numbers = List<Int>()
  for step in path_to(rig, id) {
    part = rig.parts[step]
    numbers.push(if part.joint is not none and part.stances[pose].is_behind { -1 } else { 1 })
    numbers.push(part.order)
  }

  numbers + [0]
}

pub fn worn_parts(project: Project, costume: Size) -> List<PartId> {
  left_off = project.costumes[costume].left_off
  project.rig.parts.keys().filter(id => not path_to(project.rig, id).any(it => left_off.has(it)))
}

// Going down the tree, each choice replaces the one before.
fn ramp_id_of(project: Project, id: PartId, costume: Size) -> RampId {
  var ramp = project.ramps.keys()[0]
  for step in path_to(project.rig, id) {
    ramp = project.rig.parts[step].art.ramp else ramp
    ramp = project.costumes[costume].ramps.get(step) else ramp
  }

  ramp
}

pub fn shades_of(project: Project, id: PartId, costume: Size) -> List<Color> {
  project.ramps[ramp_id_of(project, id, costume)].shades
}

// The names of the costumes in which a part is newly left off, newly worn, and worn in a new ramp.
pub fn redressed(before: Project, after: Project, id: PartId) -> List<List<Text>> {
  var lists: List<List<Text>> = [[], [], []]
  for at, costume in after.costumes {
    is_new_ramp = ramp_id_of(before, id, at) != ramp_id_of(after, id, at)
    match (worn_parts(before, at).has(id), worn_parts(after, at).has(id)) {
      (true, false) => lists[0].push(costume.name)
      (false, true) => lists[1].push(costume.name)
      (true, true) if is_new_ramp => lists[2].push(costume.name)
      else => {}
    }
  }

  lists
}

pub fn own_pixels(project: Project, id: PartId, variant: Variant) -> List<Pixel> {
  shades = shades_of(project, id, variant.costume)
  var pixels = List<Pixel>()
  for y, row in project.rig.parts[id].art.grid.text().lines() {
    for x, cell in row.bytes {
      color = shades["12345".bytes.find(cell) else continue]
      pixels.push(Pixel {
        at: carried(project.rig, id, variant.pose, Point(x, y)),
        part: id,
        color,
      })
    }
  }

  pixels
}

pub fn visible(project: Project, variant: Variant) -> Map<Point, Pixel> {
  var seen = Map<Point, Pixel>()
  worn = worn_parts(project, variant.costume)
  for id in worn.sorted_by(it => nearness(project.rig, it, variant.pose)) {
    for pixel in own_pixels(project, id, variant) { seen[pixel.at] = pixel }
  }

  seen
}

// A box's top left and bottom right pixels.
pub data Corners { low: Point, high: Point }

pub fn mirrored(at: Point, box: Corners, direction: Direction) -> Point {
  match direction {
    :left_to_right => Point(box.high.x - (at.x - box.low.x), at.y)
    :top_to_bottom => Point(at.x, box.high.y - (at.y - box.low.y))
  }
}

// The box for a flip in place. There's none if the branch shows neither before the flip nor after.
pub fn box_of(project: Project, top: PartId, direction: Direction, variant: Variant) -> Corners? {
  pixels = worn_parts(project, variant.costume)
    .sorted_by(id => nearness(project.rig, id, variant.pose))
    .flat_map(id => own_pixels(project, id, variant))
  branch = project.rig.parts.keys().filter(id => path_to(project.rig, id).has(top))
  places = pixels.filter(pixel => branch.has(pixel.part)).map(pixel => pixel.at)
  (xs, ys) = (places.map(at => at.x), places.map(at => at.y))
  box = Corners { low: Point(try xs.min(), try ys.min()), high: Point(try xs.max(), try ys.max()) }

  var before = Map<Point, PartId>(), after = Map<Point, PartId>()
  for Pixel { at, part, .. } in pixels {
    before[at] = part
    after[if branch.has(part) { mirrored(at, box, direction) } else { at }] = part
  }

  if (before.values() + after.values()).any(id => branch.has(id)) { box } else { none }
}

pub fn hidden(project: Project, variant: Variant, seen: [Pixel]) -> Set<PartId> {
  Set.of(worn_parts(project, variant.costume).filter(id => {
    not own_pixels(project, id, variant).is_empty() and seen.all(pixel => pixel.part != id)
  }))
}

pub fn credits(rig: Rig, seen: [Pixel]) -> List<Credit> {
  artists = Set.of(seen.map(pixel => copy rig.parts[pixel.part].art.artist)).keys().sorted()
  unranked = artists.map(artist => {
    theirs = seen.map(pixel => pixel.part).filter(id => rig.parts[id].art.artist == artist)
    names = Set.of(theirs).keys().map(id => copy rig.parts[id].art.name)
    Credit { artist, pixels: theirs.size, parts: names.sorted() }
  })

  unranked.sorted_by(credit => -credit.pixels)
}

fn is_near(first: Color, second: Color) -> Bool {
  (a, b) = (first.to_oklab(), second.to_oklab())
  [a.0 - b.0, a.1 - b.1, a.2 - b.2].map(gap => gap * gap).sum() < 0.04 * 0.04
    or [8, 16, 24].all(shift => {
      (Int(u8.wrap(first.rgba >> shift)) - u8.wrap(second.rgba >> shift)).abs() < 9
    })
}

// Tries every pixel against every other.
pub fn seams(seen: [Pixel]) -> List<Seam> {
  var borders = Map<(PartId, PartId), List<(Pixel, Pixel)>>()
  for a in seen {
    for b in seen {
      if a.part < b.part and (a.at.x - b.at.x).abs() + (a.at.y - b.at.y).abs() == 1 {
        borders.get_or_insert((a.part, b.part), []).push((a, b))
      }
    }
  }

  touching = borders.keys().sorted().map(parts => {
    alike = borders[parts].filter(((a, b)) => is_near(a.color, b.color))
    places = Set.of(alike.map(pair => pair.0.at) + alike.map(pair => pair.1.at))
    Seam { parts, length: borders[parts].size, merged: alike.size, places }
  })

  touching.filter(seam => seam.merged > 0).sorted_by(seam => -seam.merged)
}
