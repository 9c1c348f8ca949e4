import colors
import ./fixtures { arm, dressed, figure, gray, grays }
import ./geometry { Point }
import ./project { Project }

fn after(field: Field, typed: Str) -> Project {
  var project = dressed(figure())
  field.enter(edit project, typed)
  project
}

test "a column or a row changes that one number, as far as any grid reaches" {
  expect after(:column(arm, 1), " -31 ").rig.parts[arm].art.cell_of(1) == Point(-31, 0)
  expect after(:row(arm, 1), "31").rig.parts[arm].art.cell_of(1) == Point(2, 31)
  expect after(:column(arm, 1), each("32", "-32", "1.5", "x", "")) == dressed(figure())
}

test "a shade takes its place from dark to light" {
  expect after(:shade(grays, 5), "#000032").ramps[grays].shades
    == [colors.rgb(0, 0, 50), gray(1), gray(2), gray(3), gray(4)]
}

test "text for a part, a point or a ramp that has gone changes nothing" {
  for field in [
    Field.point_name(arm, 9),
    :column(9, none),
    :row(arm, 9),
    :ramp_name(9),
    :shade(9, 1),
  ] {
    expect after(field, each("3", "#000032")) == dressed(figure())
  }
}
