// Finds neighbors whose colors merge, so that the eye can't tell where one ends.
import colors { Color }
import ./geometry { Point }
import ./parts { PartId }
import ./picture { Picture, Pixel }

part proofs/merges

// A distance in Oklab, where black is 1 from white and 0.02 can barely be seen.
const least_clear_distance = 0.04

// Oklab stretches the darkest colors, and puts even #010101 further than that from black. So colors
// also look alike if their red, green and blue are each this close.
const most_unclear_step = 8

pub fn look_alike(a: Color, b: Color) -> Bool {
  steps = [Int(a.red()) - b.red(), Int(a.green()) - b.green(), Int(a.blue()) - b.blue()]
  if steps.all(step => step.abs() <= most_unclear_step) { return true }

  (l1, a1, b1) = a.to_oklab()
  (l2, a2, b2) = b.to_oklab()
  squared = (l1 - l2) * (l1 - l2) + (a1 - a2) * (a1 - a2) + (b1 - b2) * (b1 - b2)
  squared.sqrt() < least_clear_distance
}

// Two parts that touch. Their border is `length` sides of pixels long, and `merged` of those have
// like colors on both sides. `places` has the pixels on each side of those.
pub data Seam {
  key parts: (PartId, PartId),
  length: Int = 0,
  merged: Int = 0,
  places: Set<Point> = Set(),
}

// Whether these two parts have like pixels, with `second` just right of `first` or just below it.
pub spec fn merge(parts: (PartId, PartId), first: Pixel, second: Pixel) -> Bool {
  (across, down) = (second.at.x - first.at.x, second.at.y - first.at.y)
  parts.0 < parts.1
    and (parts == (first.part, second.part) or parts == (second.part, first.part))
    and ((across == 1 and down == 0) or (across == 0 and down == 1))
    and look_alike(first.color, second.color)
}

pub spec fn merge_anywhere(parts: (PartId, PartId), picture: Picture) -> Bool {
  any _, first in picture.visible {
    any _, second in picture.visible { merge(parts, first, second) }
  }
}

// Only visible pixels count, and not those that touch at a corner. The worst seam comes first.
pub fn merging_seams(picture: Picture) -> List<Seam> {
  claim every parts: (PartId, PartId) {
    (any seam in result { seam.parts == parts }) == merge_anywhere(parts, picture)
  }

  var seams = Map<(PartId, PartId), Seam>()
  for at, pixel in picture.visible {
    invariant are_real(seams, picture)
    invariant every there, first in picture.visible {
      _rest.has(there) or every _, second in picture.visible { is_noted(seams, first, second) }
    }

    spec before = seams
    for index, step in [Point(1, 0), Point(0, 1)] {
      invariant are_real(seams, picture)
      invariant every parts: (PartId, PartId) {
        if has_merged(before, parts) { has_merged(seams, parts) }
      }

      invariant every _, second in picture.visible {
        if index == 2 or (index == 1 and second.at.y == at.y) { is_noted(seams, pixel, second) }
      }

      neighbor = picture.visible.get(at.plus(step)) else continue
      if neighbor.part == pixel.part { continue }

      parts = (min(pixel.part, neighbor.part), max(pixel.part, neighbor.part))
      edit seam = seams.get_or_insert(parts, Seam { parts })
      seam.length += 1
      if look_alike(pixel.color, neighbor.color) {
        seam.merged += 1
        seam.places.add(at)
        seam.places.add(neighbor.at)
      }
    }
  }

  merged = seams.values().filter(seam => seam.merged > 0)
  prove every parts: (PartId, PartId) {
    (any seam in merged { seam.parts == parts }) == has_merged(seams, parts)
  }

  prove every parts: (PartId, PartId) { has_merged(seams, parts) == merge_anywhere(parts, picture) }
  merged.sorted_by(seam => (-seam.merged, seam.parts))
}
