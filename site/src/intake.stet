// Takes a branch of another member's project into mine. Here `file` is always their project.
import ./axis { Axis }
import ./geometry { Point }
import ./names
import ./parts { Anchor, AnchorId, Art, Joint, Part, PartId, RampId }
import ./picture { ink }
import ./project { Costume, Project, Variant, dress_alike, inherited, wears }
import ./rig { Rig, in_branch, in_parents_branch, is_child, keeps_other_parts, stands }

part intake/adding
part intake/kept
part intake/summary
part intake/updating
part proofs/intake

pub data Intake {
  project: Project,                  // Mine, as it would be.
  top: PartId,                       // The part of mine that the chosen one has become.
  copies: Map<PartId, PartId>,       // The new part for each that's added, in the tree's order.
  redrawings: List<Redrawing> = [],  // These include any that are unticked.
}

pub data Redrawing { key id: PartId, before: Art, after: Art }

// With no joint, the branch stands by itself.
pub fn add(mine: Project, file: Project, top: PartId, joint: Joint?) -> Intake {
  require file.rig.parts.has(top) and mine.rig.has_joint(joint)
  claim keeps_my_work(mine, result.project, none)

  var project = copy mine
  copies = add_branches(edit project, file, Map.of_pairs([(top, joint)]), spellings(mine, file))
  Intake { project, top: copies[top], copies }
}

// Updates my `target` from the file's `top`. My parts that are `unticked` aren't redrawn.
pub fn update(
  mine: Project,
  file: Project,
  top: PartId,
  target: PartId,
  unticked: [PartId],
) -> Intake {
  require file.rig.parts.has(top) and mine.rig.parts.has(target)
  claim keeps_my_work(mine, result.project, target)
  claim every id, was in mine.rig.parts {
    if unticked.has(id) { has_only_more_points(was, result.project.rig.parts[id]) }
  }

  // This comes first, since redrawing may take the only part that has an artist's spelling.
  artists = spellings(mine, file)
  pairs = pair_branches(mine.rig, target, file.rig, top)
  redrawings = find_redrawings(mine.rig, file.rig, pairs, artists)

  var project = copy mine
  redraw(edit project.rig, redrawings, unticked)
  spec redrawn_rig = project.rig
  tops = joints_for_unpaired(edit project.rig, file.rig, top, pairs)
  proof only_pairs_change(mine.rig, redrawn_rig, project.rig, target, pairs, redrawings, unticked)
  copies = add_branches(edit project, file, tops, artists)
  Intake { project, top: target, copies, redrawings }
}

// How each of the file's artists is to be spelled.
fn spellings(mine: Project, file: Project) -> Map<Text, Text> {
  artists = Set.of(file.rig.parts.map((_, part) => copy part.art.artist))
  Map.of(artists.keys(), artist => (copy artist, mine.rig.known_spelling(artist)))
}
