// Finds and edits things in the sample by their names, as a member would.
import colors
import ./axis { Axis }
import ./fixtures { drawn }
import ./geometry { Point }
import ./grid { Grid }
import ./parts { Anchor, AnchorId, Art, Joint, PartId, RampId }
import ./picture { compose }
import ./project { Project, Variant }
import ./ramp { Ramp }
import ./sample/sample

// Of two namesakes, this gives the newer.
pub fn part_named(project: Project, name: Str) -> PartId {
  ids = project.rig.parts.keys()
  ids.last_where(id => project.rig.name_of(id) == name) else panic("there's no such part")
}

pub fn art_of(project: Project, name: Str) -> Art {
  project.rig.parts[part_named(project, name)].art
}

pub fn point_named(art: Art, name: Str) -> AnchorId {
  art.anchors.keys().first_where(id => art.anchors[id].name == name) else panic("no such point")
}

pub fn joint_at(project: Project, part: Str, point: Str) -> Joint {
  Joint { parent: part_named(project, part), anchor: point_named(art_of(project, part), point) }
}

pub fn ramp_named(project: Project, name: Str) -> RampId {
  project.ramps.keys().first_where(id => project.ramps[id].name == name) else panic("no such ramp")
}

pub fn ramp_names(project: Project) -> List<Text> { project.ramps.map((_, ramp) => copy ramp.name) }

pub fn credits_in(project: Project, costume: Size) -> List<Text> {
  credits = compose(project, Variant { pose: 0, costume }).credits(project.rig)
  credits.map(credit => "{credit.artist} {credit.pixels}")
}

// The sample, with one shade changed, and a ramp, two poses and a costume renamed.
pub fn renamed_sample() -> Project {
  var file = sample.project()
  (couro, ouro) = (ramp_named(file, "Couro"), ramp_named(file, "Ouro"))
  file.set_ramp(couro, file.ramps[couro].with_shade(5, colors.rgb(255, 255, 255)))
  file.set_ramp(ouro, Ramp("Latão", file.ramps[ouro].shades))
  Axis.pose.rename(edit file, 1, "WAVE")
  Axis.pose.rename(edit file, 2, "Samba")
  Axis.costume.rename(edit file, 1, "Maracatu")
  file
}

pub fn change_named(edit project: Project, name: Str, make_change: fn(edit Art)) {
  project.rig.change_art(part_named(project, name), make_change) catch _ {
    panic("a test removes no point that's in use")
  }
}

pub fn grid_of(rows: Str) -> Grid { drawn("", "", rows).grid }

// The sample, with Bia Lima's flower at the other temple.
pub fn sample_with_new_flower() -> Project {
  var file = sample.project()
  change_named(edit file, "Flower", art => {
    art = Art { ..art, grid: grid_of("555\n5.5\n555"), pivot: Point(1, 1), artist: "Bia Lima" }
  })

  change_named(edit file, "Hair", art => art.place(point_named(art, "temple"), Point(12, 2)))
  file
}

// The sample, with a flower that's in Anil and lower in Wave, and a face that lacks its first line.
pub fn sample_with_own_work() -> Project {
  var mine = sample.project()
  anil = ramp_named(mine, "Anil")
  change_named(edit mine, "Flower", art => art.ramp = anil)
  mine.rig.move(part_named(mine, "Flower"), :shift(Point(0, 1)), :one_pose(1))
  change_named(edit mine, "Face", art => art.grid = art.grid.with_line(Point {}, Point(6, 0), none))
  mine
}

// The sample, in which ZÉ RAIMUNDO has lightened the top of his hat, and hung a plume there.
pub fn sample_with_plume() -> Project {
  var file = sample.project()
  _ = file.rig.relabel(part_named(file, "Leather hat"), "Leather hat", "ZÉ RAIMUNDO")
  change_named(edit file, "Leather hat", art => {
    art.grid = art.grid.with_line(Point(7, 0), Point(13, 0), 5)
    _ = art.add_anchor(Anchor { name: "tip", at: Point(10, 0) })
  })

  plume = Art { name: "Plume", artist: "ZÉ RAIMUNDO", grid: grid_of("5\n4\n3"), pivot: Point(0, 3) }
  _ = file.rig.add(plume, joint_at(file, "Leather hat", "tip"))
  file
}

// Hangs a chain from a joint. Its last link, End, has this many parts above it.
pub fn with_end_at(
  take project: Project,
  depth: Int,
  from: Joint = Joint { parent: 1 },
) -> Project {
  var joint = from
  for link in project.rig.parts[from.parent].depth + 1..=depth {
    art = drawn(if link == depth { "End" } else { "Link" }, "Eva", "1")
    joint = Joint { parent: project.rig.add(art, joint) }
  }

  project
}
