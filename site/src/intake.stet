// Takes a branch of another member's project into mine. Here `file` is always their project.
import ./axis { Axis }
import ./names
import ./parts { Art, Joint, Part, PartId, RampId }
import ./project { Project }
import ./rig { Rig }

part intake/adding

// My project as it would be. `top` is my part that the chosen one has become, and `copies` gives
// the new part for each of the file's that was added, in the tree's order.
pub data Intake { project: Project, top: PartId, copies: Map<PartId, PartId> }

// With no joint, the branch stands by itself.
pub fn add(mine: Project, file: Project, top: PartId, joint: Joint?) -> Intake {
  require file.rig.parts.has(top) and mine.rig.has_joint(joint)

  var project = copy mine
  copies = add_branches(edit project, file, Map.of_pairs([(top, joint)]), spellings(mine, file))
  Intake { project, top: copies[top], copies }
}

// How each of the file's artists is to be spelled.
fn spellings(mine: Project, file: Project) -> Map<Text, Text> {
  artists = Set.of(file.rig.parts.map((_, part) => copy part.art.artist))
  Map.of(artists.keys(), artist => (copy artist, mine.rig.known_spelling(artist)))
}
