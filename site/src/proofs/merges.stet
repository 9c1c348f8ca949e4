// What the search for merging seams has found so far.
part of merges

spec fn has_merged(seams: Map<(PartId, PartId), Seam>, parts: (PartId, PartId)) -> Bool {
  seams.get(parts) is some(seam) and seam.merged > 0
}

spec fn are_real(seams: Map<(PartId, PartId), Seam>, picture: Picture) -> Bool {
  every parts, seam in seams {
    seam.parts == parts
      and (seam.merged == 0 or (seam.merged > 0 and merge_anywhere(parts, picture)))
  }
}

spec fn is_noted(seams: Map<(PartId, PartId), Seam>, first: Pixel, second: Pixel) -> Bool {
  parts = (min(first.part, second.part), max(first.part, second.part))
  not merge(parts, first, second) or has_merged(seams, parts)
}
