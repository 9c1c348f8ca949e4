import ./fixtures { drawn, dressed, grays, reds, tip_of }
import ./picture { compose }
import ./project { Project, Variant }
import ./rig { Rig }

// The second drawing's top left corner is at `corner` in the first.
fn pair(first: Str, second: Str, corner: Point) -> Project {
  var rig = Rig("Rest")
  parent = rig.add(drawn("First", "Ana", first, tip: corner), none)
  _ = rig.add(drawn("Second", "Bia", second), tip_of(parent))
  dressed(rig)
}

fn seams_of(project: Project) -> List<Seam> {
  merging_seams(compose(project, Variant { pose: 0, costume: 0 }))
}

test "like colors merge side by side, and one above the other" {
  expect seams_of(pair("3\n3\n3", "1\n3\n5", Point(1, 0)))
    == [Seam { parts: (1, 2), length: 3, merged: 1, places: Set.of([Point(0, 1), Point(1, 1)]) }]
  expect seams_of(pair("24", "24", Point(0, -1))).map(seam => seam.merged) == [2]
}

test "a corner, a gap and a covered pixel don't merge" {
  expect seams_of(pair("3", "3", each(Point(1, 1), Point(2, 0)))).is_empty()
  expect seams_of(pair("13", "53", Point(1, 0))).is_empty()
}

test "another ramp sets a part apart" {
  var project = pair("333\n333\n333", "3", Point(1, 1))
  expect seams_of(project).map(seam => (seam.merged, seam.places.size)) == [(4, 5)]
  project.dye(2, 0, reds)
  expect seams_of(project).is_empty()
}

test "colors needn't be equal to merge, and equal brightness isn't enough" {
  expect look_alike(colors.rgb(200, 80, 40), colors.rgb(205, 85, 45))
  expect not look_alike(colors.rgb(200, 80, 40), colors.rgb(220, 100, 60))
  expect not look_alike(colors.rgb(200, 80, 40), colors.rgb(40, 150, 90))
}

test "a black outline merges with one that's all but black" {
  var project = pair("1", "1", Point(1, 0))
  project.set_ramp(grays, project.ramps[grays].with_shade(1, colors.rgb(0, 0, 0)))
  project.set_ramp(reds, project.ramps[reds].with_shade(1, colors.rgb(1, 1, 1)))
  project.dye(2, 0, reds)
  expect seams_of(project).map(seam => seam.merged) == [1]
}

type Hair = Int where -4 <= it <= 4

test "colors that are a hair apart merge, however dark" (
  color: (u8, u8, u8),
  by: (Hair, Hair, Hair),
) {
  dimming = each(1, 8, 64)
  (red, green, blue) = (Int(color.0) / dimming, Int(color.1) / dimming, Int(color.2) / dimming)
  expect look_alike(
    nearest_color(red, green, blue),
    nearest_color(red + by.0, green + by.1, blue + by.2),
  )
}

test "grays that are plainly different don't merge, however dark" {
  for level in 0..=235 {
    lighter = level + 20
    expect not look_alike(
      nearest_color(level, level, level),
      nearest_color(lighter, lighter, lighter),
    )
  }
}

fn nearest_color(red: Int, green: Int, blue: Int) -> Color {
  colors.rgb(u8(red.clamp(0, 255)), u8(green.clamp(0, 255)), u8(blue.clamp(0, 255)))
}
