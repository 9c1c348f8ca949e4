// A file may have been edited by hand, or saved by an older page. This brings it under the rules
// that the page keeps as people type. Refusing it would lock them out of their own work.
import ./names
import ./parts { Art }
import ./project { Project }
import ./ramp { Ramp }

pub fn mend(edit project: Project) {
  project.title = tidied(project.title)
  mend_parts(edit project)
  forget_missing(edit project)
  for pose, name in told_apart(project.rig.poses) { project.rig.rename_pose(pose, name) }
  for costume, name in told_apart(project.costumes.map(it => copy it.name)) {
    project.rename_costume(costume, name)
  }

  for at, name in told_apart(project.ramps.map((_, ramp) => copy ramp.name)) {
    id = project.ramps.key_at(at)
    project.set_ramp(id, Ramp(name, project.ramps[id].shades))
  }
}

fn tidied(name: Str) -> Text { names.tidy(name) else "Unnamed" }
fn told_apart(given: [Text]) -> List<Text> { names.apart(given.map(name => tidied(name))) }

// An artist keeps the spelling that their first part has.
fn mend_parts(edit project: Project) {
  var spellings = Map<Text, Text>()
  for id, part in copy project.rig.parts {
    written = tidied(part.art.artist)
    artist = copy spellings.get_or_insert(names.key_of(written), written)
    var art = Art { ..part.art, name: tidied(part.art.name), artist }
    if art.ramp is some(chosen) and not project.ramps.has(chosen) { art.ramp = none }
    point_names = told_apart(art.taken_names())
    for at, anchor in art.anchors.keys() { art.anchors[anchor].name = point_names[at + 1] }

    if art != part.art {
      project.rig.set_art(id, art) catch _ { panic("mending removes no point") }
    }
  }
}

// A choice of a missing part or ramp would fall to the next one that's given its id.
fn forget_missing(edit project: Project) {
  for costume, outfit in copy project.costumes {
    for id in outfit.left_off {
      if not project.rig.parts.has(id) { project.set_worn(id, costume, true) }
    }

    for id, chosen in outfit.ramps {
      if not (project.rig.parts.has(id) and project.ramps.has(chosen)) {
        project.dye(id, costume, none)
      }
    }
  }
}
