// A small figure for the rules' tests, with numbers that are easy to follow by hand.
import colors { Color }
import ./geometry { Point }
import ./grid { Grid }
import ./parts { Anchor, Art, Joint, PartId }
import ./project { Project }
import ./ramp { Ramp }
import ./rig { Rig }

pub const body = 1
pub const arm = 2
pub const tool = 3
pub const hat = 4

// Each drawing has one attachment point, at `tip`.
pub fn drawn(name: Str, artist: Str, rows: Str, tip: Point = Point {}) -> Art {
  grid = Grid.parse(rows) catch _ { panic("a test's grid is well formed") }
  Art { name, artist, grid, anchors: Map.of_pairs([(1, Anchor { name: "tip", at: tip })]) }
}

pub fn tip_of(parent: PartId) -> Joint { Joint { parent, anchor: 1 } }

// The body's pivot is at (0, 0), the arm's at (2, 1), the tool's at (4, 1) and the hat's at (0, 0).
pub fn figure() -> Rig {
  var rig = Rig("Rest")
  _ = rig.add(
    Art { ..drawn("Body", "Ana", "333\n333", tip: Point(3, 1)), pivot: Point(1, 0) },
    none,
  )
  _ = rig.add(drawn("Arm", "Bia", "12", tip: Point(2, 0)), tip_of(body))
  _ = rig.add(drawn("Tool", "Caio", "4\n5", tip: Point(0, 2)), tip_of(arm))
  _ = rig.add(drawn("Hat", "Davi", "5", tip: Point(0, -1)), Joint { parent: body })
  rig
}

pub const grays = 1
pub const reds = 2
pub const blues = 3

pub fn gray(shade: Int) -> Color { colors.rgb(u8(50 * shade), u8(50 * shade), u8(50 * shade)) }
pub fn red(shade: Int) -> Color { colors.rgb(u8(50 * shade), 0, 0) }
pub fn blue(shade: Int) -> Color { colors.rgb(0, 0, u8(50 * shade)) }

// A project with three ramps, and two costumes that are alike so far.
pub fn dressed(rig: Rig) -> Project {
  shades = [1, 2, 3, 4, 5]
  var project = Project("Test", rig, Ramp("Grays", shades.map(gray)), "Plain")
  _ = project.add_ramp(Ramp("Reds", shades.map(red)))
  _ = project.add_ramp(Ramp("Blues", shades.map(blue)))
  project.add_costume("Party", 0)
  project
}
