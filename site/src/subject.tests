import ./fixtures { arm, dressed, figure, reds, tip_of }
import ./ramp { Ramp }
import ./sample_helpers { grid_of }

const subjects: List<Subject> = [
  :part(arm), :drawing(arm), :joint(tip_of(arm)), :joint(Joint { parent: arm }), :joint(none),
  :ramp(reds), :ramp(none), :named(:costume, "Party"),
]

// `ends` has the subjects that are then no longer the ones that were meant.
table Event     | ends: List<Subject> {
  part_renamed  | []
  part_redrawn  | [:drawing(arm)]
  part_deleted  | subjects[..4]
  id_taken_over | subjects[..4]
  point_moved   | []
  point_renamed | [:joint(tip_of(arm))]
  ramp_renamed  | [:ramp(reds)]
  list_shifted  | []
  party_renamed | [:named(:costume, "Party")]
}

test "each kind of subject is ended by just what replaces it" {
  event = each(Event.all)
  var project = dressed(figure()), id_uses = Map<PartId, Int>()
  meant = subjects.map(it => it.identity_in(project, id_uses))
  match event {
    :part_renamed => project.rig.change_art(arm, art => art.name = "Wing")
    :part_redrawn => project.rig.change_art(arm, art => art.grid = grid_of("5"))
    :part_deleted => project.remove_branch(arm)
    :id_taken_over => id_uses[arm] = 1
    :point_moved => project.rig.change_art(arm, art => art.anchors[1].at.x += 1)
    :point_renamed => project.rig.change_art(arm, art => art.anchors[1].name = "end")
    :ramp_renamed => project.set_ramp(reds, Ramp("Roses", project.ramps[reds].shades))
    :list_shifted => project.remove_costume(0)
    :party_renamed => project.rename_costume(1, "Festa")
  }

  expect meant.filter(it => not it.is_in(project, id_uses)).map(it => copy it.subject) == event.ends
}
