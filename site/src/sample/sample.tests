import ../merges { merging_seams }
import ../picture { compose }
import ../project { Variant }

test "only Cangaço has something to find: a hidden flower, and a belt that merges" {
  (pose, outfit) = (each(Pose.all), each(Outfit.all))
  picture = compose(project(), Variant { pose: Int(pose), costume: Int(outfit) })
  merged = merging_seams(picture).map(seam => seam.parts)
  if outfit == :cangaco {
    expect picture.hidden_parts() == Set.of([Piece.flower.id()])
    expect merged == [(Piece.belt.id(), Piece.bandolier.id())]
  } else {
    expect merged == [] and picture.hidden_parts().is_empty()
  }
}
