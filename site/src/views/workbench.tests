// Holds the pictures still under a hand, in windows of every shape.
import test_tabs { BrowserTab, css }
import ../geometry { Point }
import ../page_helpers { saved, selected_name }
import ../picture { compose }
import ../project { Project, Variant }
import ../sample/sample
import ../sample_helpers { part_named }
import ../window_helpers { scrolled, usual_devices }

with test_tabs

// The highest pixel of a part that shows on the stage.
fn top_of(project: Project, name: Str) -> Point {
  showing = compose(project, Variant { pose: 0, costume: 0 }).visible
  places = showing.filter((_, pixel) => pixel.part == part_named(project, name)).keys()
  places.min_by(at => (at.y, at.x)) else panic("that part is hidden")
}

test "a first visit opens at the top, where a part is dragged and another is picked" {
  set_time_limit(120s)
  device = each(usual_devices)
  tab = device.open()
  expect scrolled(tab) == 0.0

  var expected = sample.project()
  crown = top_of(expected, "Leather hat")
  device.drag(tab, "#stage", crown, crown.plus(Point(2, 0)))
  expected.rig.move(part_named(expected, "Leather hat"), :shift(Point(2, 0)), :one_pose(0))
  expect selected_name(tab) == "Leather hat" and saved(tab) == expected and scrolled(tab) == 0.0

  device.drag(tab, "#stage", top_of(expected, "Face"), top_of(expected, "Face"))
  expect selected_name(tab) == "Face" and saved(tab) == expected and scrolled(tab) == 0.0
}
