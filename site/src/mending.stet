// A file may have been edited by hand, or saved by an older page. This brings it under the rules
// that the page keeps as people type. Refusing it would lock them out of their own work.
import ./names
import ./parts { Art }
import ./project { Project }

pub fn mend(edit project: Project) {
  project.title = tidied(project.title)
  mend_parts(edit project)
}

fn tidied(name: Str) -> Text { names.tidy(name) else "Unnamed" }

// An artist keeps the spelling that their first part has.
fn mend_parts(edit project: Project) {
  var spellings = Map<Text, Text>()
  for id, part in copy project.rig.parts {
    written = tidied(part.art.artist)
    artist = copy spellings.get_or_insert(names.key_of(written), written)
    art = Art { ..part.art, name: tidied(part.art.name), artist }
    if art != part.art {
      project.rig.set_art(id, art) catch _ { panic("mending removes no point") }
    }
  }
}
