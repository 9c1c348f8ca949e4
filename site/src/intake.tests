import ./fixtures { arm, blues, body, drawn, dressed, figure, hat, reds, tip_of, tool }
import ./geometry { Orientation }
import ./picture { compose }
import ./project { Variant }
import ./project_file
import ./sample/sample
import ./sample_helpers {
  art_of, change_named, credits_in, grid_of, joint_at, part_named, point_named, ramp_named,
  ramp_names, renamed_sample, sample_with_new_flower, sample_with_own_work, sample_with_plume,
  with_end_at,
}
import ./sheet { Sheet }

fn add_to_left_hand(file: Project, name: Str) -> Intake {
  mine = sample.project()
  add(mine, file, part_named(file, name), joint_at(mine, "Left arm", "grip"))
}

fn worn_in(project: Project, id: PartId) -> List<Text> {
  costumes = List.filled_by(project.costumes.size, at => Size(at))
  costumes.filter(at => project.is_worn(id, at)).map(at => copy project.costumes[at].name)
}

test "a second hat is worn in Cangaço, and the other costumes look as before" {
  mine = sample.project()
  now = add_to_left_hand(mine, "Leather hat").project
  expect (now.rig.parts.size, now.ramps.size) == (26, 10)
  expect credits_in(now, 0)
    == ["Zé Raimundo 334", "João Pena 108", "Iara Nunes 92", "Tainá Moura 58", "Dandara Luz 26"]
  variant = Variant { pose: each(0..4), costume: each(1..4) }
  expect compose(now, variant) == compose(mine, variant)
}

test "a head that's added to an empty project brings just the ramps that it uses" {
  file = sample.project()
  now = add(Project.blank(), file, part_named(file, "Head"), none).project
  expect now.rig.parts.keys().map(id => worn_in(now, id)) == List.filled(7, ["Everyday"])
  expect ramp_names(now) == ["Clay", "Canela", "Algodão", "Noite", "Urucum", "Couro", "Ouro"]
  expect now.rig.poses == ["Rest"]
  expect credits_in(now, 0)
    == ["Zé Raimundo 124", "João Pena 94", "Tainá Moura 46", "Dandara Luz 26"]
  expect compose(now, Variant { pose: 0, costume: 0 }).hidden_parts()
    == Set.of([part_named(now, "Flower")])
}

test "poses, costumes and ramps are matched by their names" {
  mine = sample.project()
  Intake { project: now, top, .. } = add_to_left_hand(renamed_sample(), "Berimbau")
  expect ramp_names(now) == ramp_names(mine) + ["Latão"]
  expect mine.ramps.all((id, ramp) => now.ramps[id] == ramp)
  expect art_of(now, "Berimbau").ramp == ramp_named(mine, "Couro")
  expect art_of(now, "Gourd").ramp == ramp_named(now, "Latão")
  expect worn_in(now, top) == ["Frevo", "Capoeira"]
  expect now.rig.parts[top].stances[1].frame.orientation
    == Orientation { flips_x: true, flips_y: true }
  expect now.rig.parts[top].stances[2].frame.orientation == Orientation { flips_x: true }
}

test "a ramp that only a costume chose comes if I have that costume, and not otherwise" {
  var file = dressed(figure())
  file.dye(arm, 0, reds)
  file.dye(tool, 1, blues)
  var mine = Project.blank()
  mine.rename_costume(0, "PARTY")
  Intake { project: now, copies, .. } = add(mine, file, arm, none)
  expect ramp_names(now) == ["Clay", "Blues"]
  expect now.costumes[0].ramps == Map.of_pairs([(copies[tool], ramp_named(now, "Blues"))])
}

test "a branch keeps its order, goes last among its new siblings, and takes my spellings" {
  var file = dressed(figure())
  file.rig.place_before(hat, arm)
  _ = file.rig.relabel(arm, "Arm", "BIA")
  _ = file.rig.add(drawn("Cape", "EVA", "1"), tip_of(tool))
  now = add(dressed(figure()), file, body, tip_of(body)).project.rig
  expect now.branch(body).map(id => "{now.name_of(id)} {now.parts[id].art.artist}").join(", ")
    == "Body Ana, Arm Bia, Tool Caio, Hat Davi, Body Ana, Hat Davi, Arm Bia, Tool Caio, Cape EVA"
}

test "under a part with 499 above it, there's room for one part and not for two" {
  (mine, file) = (with_end_at(sample.project(), 499), sample.project())
  end = Joint { parent: part_named(mine, "End") }
  expect project_file.flaw_in(add(mine, file, part_named(file, "Stars"), end).project) is none
  expect project_file.flaw_in(add(mine, file, part_named(file, "Leather hat"), end).project)
    == :too_deep
}

fn update_namesake(mine: Project, file: Project, name: Str, unticked: [Text] = []) -> Intake {
  ids = unticked.map(it => part_named(mine, it))
  update(mine, file, part_named(file, name), part_named(mine, name), ids)
}

fn redrawn_names(intake: Intake) -> List<Text> { intake.redrawings.map(it => copy it.before.name) }

test "an update redraws what's ticked, and keeps my ramps and poses" {
  (mine, file) = (sample_with_own_work(), sample_with_new_flower())
  intake = update_namesake(mine, file, "Head", unticked: ["Face"])
  (now, flower) = (intake.project, part_named(mine, "Flower"))
  expect redrawn_names(intake) == ["Face", "Hair", "Flower"]
  expect art_of(now, "Face") == art_of(mine, "Face")
  expect art_of(now, "Flower").ramp == ramp_named(mine, "Anil")
  expect now.rig.parts[flower].stances[1].summary() == "1 down"
  expect now.rig.frame(flower, 0).origin == mine.rig.frame(flower, 0).origin.plus(Point(8, 0))
  frevo = credits_in(now, 1)
  expect frevo.has("Bia Lima 8") and frevo.has("Dandara Luz 79")
  expect not frevo.any(credit => credit.contains("Cecília Sato"))

  again = update_namesake(now, file, "Head", unticked: ["Face"])
  expect redrawn_names(again) == ["Face"] and again.project == now
}

test "a point that only I have stays at the same distance from the pivot" {
  mine = sample.project()
  var file = sample.project()
  file.remove_branch(part_named(file, "Flower"))
  change_named(edit file, "Hair", art => {
    art.anchors.clear()
    art.grid = grid_of(art.grid.text().lines().map(row => "..{row}").join("\n"))
    art.pivot = Point(10, 3)
  })

  now = update_namesake(mine, file, "Hair").project
  expect art_of(now, "Flower") == art_of(mine, "Flower")
  expect art_of(now, "Hair").anchors.values() == [Anchor { name: "temple", at: Point(6, 2) }]
  expect Sheet(now).image(1) == Sheet(mine).image(1)
}

test "an unticked part gains the point that a new child needs" {
  mine = sample.project()
  intake = update_namesake(mine, sample_with_plume(), "Leather hat", unticked: ["Leather hat"])
  (now, plume) = (intake.project, part_named(intake.project, "Plume"))
  expect redrawn_names(intake) == ["Leather hat"] and intake.copies.values() == [plume]
  expect art_of(now, "Leather hat").grid == art_of(mine, "Leather hat").grid
  expect now.rig.parts[plume].joint == joint_at(now, "Leather hat", "tip")
  expect now.ramp_of(plume, 0).name == "Couro"
  expect credits_in(now, 0).filter(it => it.starts_with("Z")) == ["Zé Raimundo 206"]
}

test "it gains it at the file's distance from the pivot, and gains no other" {
  var mine = sample.project(), file = sample_with_plume()
  change_named(edit mine, "Leather hat", art => art.pivot = Point(11, 6))
  change_named(edit file, "Leather hat", art => {
    art.place(point_named(art, "brim"), Point(0, 0))
    _ = art.add_anchor(Anchor { name: "spare", at: Point {} })
  })

  now = update_namesake(mine, file, "Leather hat", unticked: ["Leather hat"]).project
  expect art_of(now, "Leather hat").anchors.values()
    == [Anchor { name: "brim", at: Point(10, 5) }, Anchor { name: "tip", at: Point(11, -2) }]
}

test "an update from the same work changes nothing, however it's spelled" {
  mine = sample.project()
  var file = sample.project()
  _ = file.rig.relabel(part_named(file, "Hair"), "HAIR", "dandara luz")
  change_named(edit file, "Head", art => art.anchors[point_named(art, "crown")].name = "Crown")
  intake = update_namesake(mine, each(mine, file), "Torso")
  expect intake.redrawings == [] and project_file.write(intake.project) == project_file.write(mine)
}

test "namesakes pair in the tree's order, and the chosen parts whatever their names" {
  var mine = dressed(figure()), file = dressed(Rig("Rest"))
  _ = mine.rig.relabel(arm, "Hat", "Bia")
  mine.rig.place_before(hat, arm)
  trunk = file.rig.add(drawn("Trunk", "Ana", "4"), none)
  for rows in ["1", "2", "3"] { _ = file.rig.add(drawn("hat", "Eva", rows), tip_of(trunk)) }
  now = update(mine, file, trunk, body, []).project.rig
  expect now.branch(body).map(id => "{now.name_of(id)} {now.parts[id].art.grid.text()}")
    == ["Body 4", "Hat 1", "Hat 2", "Tool 4\n5", "hat 3"]
  expect now.parts[hat].joint == Joint { parent: body }
}

test "an artist keeps my spelling, even if the update takes their only part" {
  var file = dressed(figure())
  _ = file.rig.relabel(arm, "Arm", "Eva")
  _ = file.rig.add(drawn("Ring", "BIA", "1"), tip_of(tool))
  expect art_of(update(dressed(figure()), file, arm, arm, []).project, "Ring").artist == "Bia"
}

test "the summary names the new ramps, those that differ, and what doesn't come" {
  (mine, file) = (sample.project(), renamed_sample())
  intake = add_to_left_hand(file, "Berimbau")
  expect intake.arrivals().map(it => copy it.name) == ["Berimbau", "Gourd"]
  expect intake.new_ramps(mine) == ["Latão"] and intake.differing_ramps(file) == ["Couro"]
  expect Axis.all.map(it => intake.not_coming(it, file)) == [["Samba"], ["Maracatu"]]

  // A ramp that differs is named only if a new part uses it, as the belt does in one costume.
  expect add_to_left_hand(file, "Hair").differing_ramps(file) == []
  var belt_alone = copy file
  for leg in ["Left leg", "Right leg"] { belt_alone.remove_branch(part_named(file, leg)) }
  expect add_to_left_hand(belt_alone, "Belt").differing_ramps(belt_alone) == ["Couro"]
}

test "an update that adds no part names no ramp, pose or costume" {
  (mine, file) = (sample.project(), renamed_sample())
  intake = update_namesake(mine, file, "Torso")
  expect intake.new_ramps(mine) == [] and intake.differing_ramps(file) == []
  expect intake.not_coming(each(Axis.all), file) == []
}

test "a new part is marked if its own choices and its parent's leave it no costume" {
  (mine, file) = (sample.project(), sample.project())
  on_hat = joint_at(mine, "Leather hat", "brim")
  expect add(mine, file, part_named(file, "Berimbau"), on_hat).arrivals().map(it => it.is_worn)
    == [false, false]
  expect add(mine, file, part_named(file, "Head"), on_hat)
      .arrivals()
      .filter(it => not it.is_worn)
      .map(it => copy it.name)
    == ["Crown"]
}
