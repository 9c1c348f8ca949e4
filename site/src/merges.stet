// Finds neighbors whose colors merge, so that the eye can't tell where one ends.
import colors { Color }
import ./geometry { Point }
import ./parts { PartId }
import ./picture { Picture }

// A distance in Oklab, where black is 1 from white and 0.02 can barely be seen.
const least_clear_distance = 0.04

pub fn look_alike(a: Color, b: Color) -> Bool {
  (l1, a1, b1) = a.to_oklab()
  (l2, a2, b2) = b.to_oklab()
  squared = (l1 - l2) * (l1 - l2) + (a1 - a2) * (a1 - a2) + (b1 - b2) * (b1 - b2)
  squared.sqrt() < least_clear_distance
}

// Two parts that touch. Their border is `length` sides of pixels long, and `merged` of those have
// like colors on both sides. `places` has the pixels on each side of those.
pub data Seam {
  key parts: (PartId, PartId),
  length: Int = 0,
  merged: Int = 0,
  places: Set<Point> = Set(),
}

// Only visible pixels count, and not those that touch at a corner. The worst seam comes first.
pub fn merging_seams(picture: Picture) -> List<Seam> {
  var seams = Map<(PartId, PartId), Seam>()
  for at, pixel in picture.visible {
    for step in [Point(1, 0), Point(0, 1)] {
      neighbor = picture.visible.get(at.plus(step)) else continue
      if neighbor.part == pixel.part { continue }

      parts = (min(pixel.part, neighbor.part), max(pixel.part, neighbor.part))
      edit seam = seams.get_or_insert(parts, Seam { parts })
      seam.length += 1
      if look_alike(pixel.color, neighbor.color) {
        seam.merged += 1
        seam.places.add(at)
        seam.places.add(neighbor.at)
      }
    }
  }

  seams.values().filter(seam => seam.merged > 0).sorted_by(seam => (-seam.merged, seam.parts))
}
