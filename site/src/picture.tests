import ./fixtures { arm, body, drawn, dressed, figure, gray, hat, red, reds, tip_of, tool }
import ./parts { Joint }

const plain = Variant { pose: 0, costume: 0 }
const party = Variant { pose: 0, costume: 1 }

// The id of the part that's seen at each place from (-1, 0) to (4, 2).
fn owners(picture: Picture) -> List<Text> {
  List.filled_by(3, y => {
    List.filled_by(6, x => "{picture.visible.get(Point(x - 1, y))?.part else 0}").join("")
  })
}

fn credited(project: Project, variant: Variant) -> List<Text> {
  compose(project, variant)
    .credits(project.rig)
    .map(credit => "{credit.artist} {credit.pixels} {credit.parts.join("+")}")
}

test "each part is painted at its place, in its ramp" {
  var project = dressed(figure())
  project.dye(arm, 1, reds)
  picture = compose(project, party)
  expect owners(picture) == ["141000", "111223", "000003"]
  colors = [1, 2, 3, 4].map(x => picture.visible[Point(x, 1)].color)
  expect colors == [gray(3), red(1), red(2), red(4)]
}

test "credits count visible pixels, and ties go by name" {
  expect credited(dressed(figure()), plain)
    == ["Ana 5 Body", "Bia 2 Arm", "Caio 2 Tool", "Davi 1 Hat"]
}

test "a covered part is hidden, and its artist isn't credited" {
  var project = dressed(figure())
  project.rig.set_behind(hat, true, :every_pose)
  expect compose(project, plain).hidden_parts() == Set.of([hat])
  expect credited(project, plain) == ["Ana 6 Body", "Bia 2 Arm", "Caio 2 Tool"]
}

test "a part that's left off or empty earns no credit, and isn't called hidden" {
  var project = dressed(figure())
  project.set_worn(arm, 1, false)
  _ = project.rig.add(drawn("Nothing", "Eva", ".."), tip_of(body))
  expect compose(project, party).hidden_parts().is_empty()
  expect credited(project, party) == ["Ana 5 Body", "Davi 1 Hat"]
}

test "an artist with several parts is credited once, for those that show" {
  var project = dressed(figure())
  _ = project.rig.add(drawn("Tassel", "Davi", "11"), tip_of(tool))
  _ = project.rig.add(drawn("Crown", "Davi", "2"), Joint { parent: hat })
  expect credited(project, plain)[1] == "Davi 3 Crown+Tassel"
}
