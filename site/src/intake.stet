// Takes a branch of another member's project into mine. Here `file` is always their project.
import ./axis { Axis }
import ./geometry { Point }
import ./names
import ./parts { Anchor, AnchorId, Art, Joint, Part, PartId, RampId }
import ./project { Project }
import ./rig { Rig }

part intake/adding
part intake/summary
part intake/updating

pub data Intake {
  project: Project,                  // Mine, as it would be.
  top: PartId,                       // The part of mine that the chosen one has become.
  copies: Map<PartId, PartId>,       // The new part for each that's added, in the tree's order.
  redrawings: List<Redrawing> = [],  // These include any that are unticked.
}

pub data Redrawing { key id: PartId, before: Art, after: Art }

// With no joint, the branch stands by itself.
pub fn add(mine: Project, file: Project, top: PartId, joint: Joint?) -> Intake {
  require file.rig.parts.has(top) and mine.rig.has_joint(joint)

  var project = copy mine
  copies = add_branches(edit project, file, Map.of_pairs([(top, joint)]), spellings(mine, file))
  Intake { project, top: copies[top], copies }
}

// Updates my `target` from the file's `top`. My parts that are `unticked` aren't redrawn.
pub fn update(
  mine: Project,
  file: Project,
  top: PartId,
  target: PartId,
  unticked: [PartId],
) -> Intake {
  require file.rig.parts.has(top) and mine.rig.parts.has(target)

  // This comes first, since redrawing may take the only part that has an artist's spelling.
  artists = spellings(mine, file)
  pairs = pair_branches(mine.rig, target, file.rig, top)
  redrawings = pairs.filter_map((theirs, id) => {
    (before, drawn) = (mine.rig.parts[id].art, file.rig.parts[theirs].art)
    after = redrawn(before, drawn, artists[drawn.artist])
    if after == before { none } else { Redrawing { id, before, after } }
  })

  var project = copy mine
  for Redrawing { id, after, .. } in redrawings {
    if not unticked.has(id) { set_art(edit project.rig, id, after) }
  }

  tops = joints_for_unpaired(edit project.rig, file.rig, top, pairs)
  copies = add_branches(edit project, file, tops, artists)
  Intake { project, top: target, copies, redrawings }
}

// How each of the file's artists is to be spelled.
fn spellings(mine: Project, file: Project) -> Map<Text, Text> {
  artists = Set.of(file.rig.parts.map((_, part) => copy part.art.artist))
  Map.of(artists.keys(), artist => (copy artist, mine.rig.known_spelling(artist)))
}
