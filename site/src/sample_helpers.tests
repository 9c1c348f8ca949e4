// Finds and edits things in the sample by their names, as a member would.
import colors
import ./axis { Axis }
import ./fixtures { drawn }
import ./parts { AnchorId, Art, Joint, PartId, RampId }
import ./picture { compose }
import ./project { Project, Variant }
import ./ramp { Ramp }
import ./sample/sample

// Of two namesakes, this gives the newer.
pub fn part_named(project: Project, name: Str) -> PartId {
  ids = project.rig.parts.keys()
  ids.last_where(id => project.rig.name_of(id) == name) else panic("there's no such part")
}

pub fn art_of(project: Project, name: Str) -> Art { project.rig.parts[part_named(project, name)].art }

pub fn point_named(art: Art, name: Str) -> AnchorId {
  art.anchors.keys().first_where(id => art.anchors[id].name == name) else panic("no such point")
}

pub fn joint_at(project: Project, part: Str, point: Str) -> Joint {
  Joint { parent: part_named(project, part), anchor: point_named(art_of(project, part), point) }
}

pub fn ramp_named(project: Project, name: Str) -> RampId {
  project.ramps.keys().first_where(id => project.ramps[id].name == name) else panic("no such ramp")
}

pub fn ramp_names(project: Project) -> List<Text> { project.ramps.map((_, ramp) => copy ramp.name) }

pub fn credits_in(project: Project, costume: Size) -> List<Text> {
  credits = compose(project, Variant { pose: 0, costume }).credits(project.rig)
  credits.map(credit => "{credit.artist} {credit.pixels}")
}

// The sample, with one shade changed, and a ramp, two poses and a costume renamed.
pub fn renamed_sample() -> Project {
  var file = sample.project()
  (couro, ouro) = (ramp_named(file, "Couro"), ramp_named(file, "Ouro"))
  file.set_ramp(couro, file.ramps[couro].with_shade(5, colors.rgb(255, 255, 255)))
  file.set_ramp(ouro, Ramp("Latão", file.ramps[ouro].shades))
  Axis.pose.rename(edit file, 1, "WAVE")
  Axis.pose.rename(edit file, 2, "Samba")
  Axis.costume.rename(edit file, 1, "Maracatu")
  file
}

// Hangs a chain from the project's first part. Its last link, End, has this many parts above it.
pub fn with_end_at(take project: Project, depth: Int) -> Project {
  var last = 1
  for link in 1..=depth {
    art = drawn(if link == depth { "End" } else { "Link" }, "Eva", "1")
    last = project.rig.add(art, Joint { parent: last })
  }

  project
}
