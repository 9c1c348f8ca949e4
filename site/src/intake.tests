import ./fixtures { arm, blues, body, drawn, dressed, figure, hat, reds, tip_of, tool }
import ./geometry { Orientation }
import ./picture { compose }
import ./project { Variant }
import ./project_file
import ./sample/sample
import ./sample_helpers {
  art_of, credits_in, joint_at, part_named, ramp_named, ramp_names, renamed_sample, with_end_at,
}

fn add_to_left_hand(file: Project, name: Str) -> Intake {
  mine = sample.project()
  add(mine, file, part_named(file, name), joint_at(mine, "Left arm", "grip"))
}

fn worn_in(project: Project, id: PartId) -> List<Text> {
  costumes = List.filled_by(project.costumes.size, at => Size(at))
  costumes.filter(at => project.is_worn(id, at)).map(at => copy project.costumes[at].name)
}

test "a second hat is worn in Cangaço, and the other costumes look as before" {
  mine = sample.project()
  now = add_to_left_hand(mine, "Leather hat").project
  expect (now.rig.parts.size, now.ramps.size) == (26, 10)
  expect credits_in(now, 0)
    == ["Zé Raimundo 334", "João Pena 108", "Iara Nunes 92", "Tainá Moura 58", "Dandara Luz 26"]
  variant = Variant { pose: each(0..4), costume: each(1..4) }
  expect compose(now, variant) == compose(mine, variant)
}

test "a head that's added to an empty project brings just the ramps that it uses" {
  file = sample.project()
  now = add(Project.blank(), file, part_named(file, "Head"), none).project
  expect now.rig.parts.keys().map(id => worn_in(now, id)) == List.filled(7, ["Everyday"])
  expect ramp_names(now) == ["Clay", "Canela", "Algodão", "Noite", "Urucum", "Couro", "Ouro"]
  expect now.rig.poses == ["Rest"]
  expect credits_in(now, 0)
    == ["Zé Raimundo 124", "João Pena 94", "Tainá Moura 46", "Dandara Luz 26"]
  expect compose(now, Variant { pose: 0, costume: 0 }).hidden_parts()
    == Set.of([part_named(now, "Flower")])
}

test "poses, costumes and ramps are matched by their names" {
  mine = sample.project()
  Intake { project: now, top, .. } = add_to_left_hand(renamed_sample(), "Berimbau")
  expect ramp_names(now) == ramp_names(mine) + ["Latão"]
  expect mine.ramps.all((id, ramp) => now.ramps[id] == ramp)
  expect art_of(now, "Berimbau").ramp == ramp_named(mine, "Couro")
  expect art_of(now, "Gourd").ramp == ramp_named(now, "Latão")
  expect worn_in(now, top) == ["Frevo", "Capoeira"]
  expect now.rig.parts[top].stances[1].frame.orientation
    == Orientation { flips_x: true, flips_y: true }
  expect now.rig.parts[top].stances[2].frame.orientation == Orientation { flips_x: true }
}

test "a ramp that only a costume chose comes if I have that costume, and not otherwise" {
  var file = dressed(figure())
  file.dye(arm, 0, reds)
  file.dye(tool, 1, blues)
  var mine = Project.blank()
  mine.rename_costume(0, "PARTY")
  Intake { project: now, copies, .. } = add(mine, file, arm, none)
  expect ramp_names(now) == ["Clay", "Blues"]
  expect now.costumes[0].ramps == Map.of_pairs([(copies[tool], ramp_named(now, "Blues"))])
}

test "a branch keeps its order, goes last among its new siblings, and takes my spellings" {
  var file = dressed(figure())
  file.rig.place_before(hat, arm)
  _ = file.rig.relabel(arm, "Arm", "BIA")
  _ = file.rig.add(drawn("Cape", "EVA", "1"), tip_of(tool))
  now = add(dressed(figure()), file, body, tip_of(body)).project.rig
  expect now.branch(body).map(id => "{now.name_of(id)} {now.parts[id].art.artist}").join(", ")
    == "Body Ana, Arm Bia, Tool Caio, Hat Davi, Body Ana, Hat Davi, Arm Bia, Tool Caio, Cape EVA"
}

test "under a part with 499 above it, there's room for one part and not for two" {
  (mine, file) = (with_end_at(sample.project(), 499), sample.project())
  end = Joint { parent: part_named(mine, "End") }
  expect project_file.flaw_in(add(mine, file, part_named(file, "Stars"), end).project) is none
  expect project_file.flaw_in(add(mine, file, part_named(file, "Leather hat"), end).project)
    == :too_deep
}
