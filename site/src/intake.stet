// Takes a branch of another member's project into mine. Here `file` is always their project.
import ./axis { Axis }
import ./exact { Exact, exactly, nested, upright }
import ./geometry { Point }
import ./names { is_same_name }
import ./parts { Anchor, AnchorId, Art, Joint, Part, PartId, RampId }
import ./picture { ink }
import ./project { Costume, Project, Variant, dress_alike, inherited, wears }
import ./rig {
  Rig, in_branch, in_parents_branch, is_child, is_in_tree_order, is_listed_before, is_under,
  keeps_other_parts, may_precede, reach, stands,
}

part intake/adding
part intake/copied
part intake/kept
part intake/summary
part intake/updating
part proofs/intake

pub data Intake {
  project: Project,                  // Mine, as it would be.
  top: PartId,                       // The part of mine that the chosen one has become.
  copies: Map<PartId, PartId>,       // The new part for each that's added, in the tree's order.
  redrawings: List<Redrawing> = [],  // These include any that are unticked.
}

pub data Redrawing { key id: PartId, before: Art, after: Art }

// With no joint, the branch stands by itself.
pub fn add(mine: Project, file: Project, top: PartId, joint: Joint?) -> Intake {
  require file.rig.parts.has(top) and mine.rig.has_joint(joint)
  claim keeps_my_work(mine, result.project, none)
  claim every id: PartId { result.copies.has(id) == in_branch(file.rig, id, top) }
  claim are_copies(file.rig, result.project.rig, result.copies)
  claim keeps_artists(file.rig, result.project.rig, result.copies)
  claim adds_whole_branches(mine.rig, file.rig, result.project.rig, result.copies)

  var project = copy mine
  tops = Map.of_pairs([(top, joint)])
  copies = add_branches(edit project, file, file.rig.branch(top), tops, spellings(mine, file))
  Intake { project, top: copies[top], copies }
}

// Updates my `target` from the file's `top`. My parts that are `unticked` aren't redrawn.
pub fn update(
  mine: Project,
  file: Project,
  top: PartId,
  target: PartId,
  unticked: [PartId],
) -> Intake {
  require file.rig.parts.has(top) and mine.rig.parts.has(target)
  claim keeps_my_work(mine, result.project, target)
  claim every id, was in mine.rig.parts {
    if unticked.has(id) { has_only_more_points(was, result.project.rig.parts[id]) }
  }

  claim are_copies(file.rig, result.project.rig, result.copies)
  claim keeps_artists(file.rig, result.project.rig, result.copies)
  claim adds_whole_branches(mine.rig, file.rig, result.project.rig, result.copies)

  // This comes first, since redrawing may take the only part that has an artist's spelling.
  artists = spellings(mine, file)
  pairs = pair_branches(mine.rig, target, file.rig, top)
  redrawings = find_redrawings(mine.rig, file.rig, pairs, artists)

  var project = copy mine
  redraw(edit project.rig, redrawings, unticked)
  spec redrawn_rig = project.rig
  unpaired = file.rig.branch(top).filter(id => not pairs.has(id))
  tops = joints_for_unpaired(edit project.rig, file.rig, unpaired, pairs)
  proof only_pairs_change(mine.rig, redrawn_rig, project.rig, target, pairs, redrawings, unticked)
  copies = add_branches(edit project, file, unpaired, tops, artists)
  Intake { project, top: target, copies, redrawings }
}

// How each of the file's artists is to be spelled.
fn spellings(mine: Project, file: Project) -> Map<Text, Text> {
  claim every theirs, ours in result { is_same_name(ours, theirs) }

  artists = Set.of(file.rig.parts.map((_, part) => copy part.art.artist))
  Map.of(artists.keys(), artist => (copy artist, mine.rig.known_spelling(artist)))
}
