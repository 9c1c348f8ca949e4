// Takes parts between random projects, and holds the result to the model and to README.md's rules.
import colors
import random
import ../fixtures { drawn }
import ../geometry { Frame, Orientation, Point }
import ../intake { Intake }
import ../model as pictures
import ../parts { Anchor, Joint, PartId, Stance }
import ../picture { pixels_of }
import ../project { Project, Variant }
import ../project_file
import ../ramp { Ramp }
import ../rig { Rig }
import ./model { Outline, is_alike, outline }

// There are few of each, so that two projects often have one name, spelled alike or not.
const spellings = ["Sol", "SOL", "Lua", "lua", "Mar"]
const part_names = ["Eye", "EYE", "Ear"]
const shapes = ["1", "23\n4.", ".5\n51", "333\n333"]

data Dice { numbers: random.Rng }

fn Dice.below(edit self, count: Int) -> Int { @numbers.below(count) }
fn Dice.is_heads(edit self) -> Bool { @below(2) == 0 }
fn Dice.pick<T: Copy>(edit self, choices: [T]) -> T { choices[@below(choices.size)] }
fn Dice.point(edit self) -> Point { Point(@below(3) - 1, @below(3) - 1) }

fn Dice.ramp(edit self) -> Ramp {
  Ramp.around(@pick(spellings), colors.rgb(u8(100 + 50 * @below(2)), 90, 60))
}

fn Dice.stance(edit self) -> Stance {
  orientation = Orientation { swaps: @is_heads(), flips_x: @is_heads(), flips_y: @is_heads() }
  Stance { frame: Frame { origin: @point(), orientation }, is_behind: @is_heads() }
}

fn Dice.joint(edit self, rig: Rig) -> Joint? { rig.joints().get(@below(rig.joints().size + 1)) }

fn Dice.add_part(edit self, edit project: Project) {
  var art = drawn(@pick(part_names), @pick(spellings), @pick(shapes))
  art.pivot = @point()
  art.anchors.clear()
  for _ in 0..@below(3) {
    _ = art.add_anchor(Anchor { name: @pick(spellings), at: @point() })
  }

  if @is_heads() { art.ramp = @pick(project.ramps.keys()) }

  id = project.rig.add(art, @joint(project.rig))
  project.rig.set_stances(id, project.rig.poses.map(_ => @stance()))
  project.rig.place_before(id, @pick(project.rig.parts.keys()))
  for costume in 0..project.costumes.size {
    project.set_worn(id, costume, @below(4) > 0)
    if @below(3) == 0 { project.dye(id, costume, @pick(project.ramps.keys())) }
  }
}

// It goes through a file, as every project that the page holds could have.
fn Dice.project(edit self) -> Project {
  var project = Project("Test", Rig(@pick(spellings)), @ramp(), @pick(spellings))
  for _ in 0..@below(3) { project.rig.add_pose(@pick(spellings), 0) }
  for _ in 0..@below(3) { project.add_costume(@pick(spellings), 0) }
  for _ in 0..@below(4) { _ = project.add_ramp(@ramp()) }
  for _ in 0..=@below(12) { @add_part(edit project) }
  project_file.read(project_file.write(project)) else panic("it should open")
}

// Half of these are the first part, which tends to have the largest branch.
fn Dice.part(edit self, project: Project) -> PartId {
  if @is_heads() { 1 } else { @pick(project.rig.parts.keys()) }
}

fn expect_mine_kept(mine: Project, now: Project, updated: PartId?) {
  expect project_file.read(project_file.write(now)) == now
  expect now.rig.poses == mine.rig.poses
  for costume in 0..mine.costumes.size {
    worn = pictures.worn_parts(now, costume).filter(id => mine.rig.parts.has(id))
    expect worn == pictures.worn_parts(mine, costume)
    for id, _ in mine.rig.parts {
      expect pictures.shades_of(now, id, costume) == pictures.shades_of(mine, id, costume)
      if pictures.path_to(mine.rig, id).any(above => above == updated) { continue }
      for pose in 0..mine.rig.poses.size {
        expect pixels_of(now, id, Variant { pose, costume })
          == pixels_of(mine, id, Variant { pose, costume })
      }
    }
  }
}

// A branch's dots from back to front, with their artists, as seen from its top part.
fn seen_from(rig: Rig, top: PartId, pose: Size) -> List<Text> {
  rig.paint_order(pose).filter(id => pictures.path_to(rig, id).has(top)).flat_map(id => {
    (art, frame) = (rig.parts[id].art, rig.frame(top, pose).measure(rig.frame(id, pose)))
    art.grid.dots().map(dot => {
      at = frame.place(dot.at.minus(art.pivot))
      "{at.x},{at.y} {dot.shade} {art.artist.lower_ascii()}"
    })
  })
}

fn expect_copies_alike(file: Project, taken: Intake) {
  for pose, name in taken.project.rig.poses {
    theirs = file.rig.poses.find_where(it => is_alike(it, name)) else continue
    for original, id in taken.copies {
      expect seen_from(taken.project.rig, id, pose) == seen_from(file.rig, original, theirs)
    }
  }
}

test "adding matches the model, keeps my work, and brings the branch as it was" (seed: u32) {
  var dice = Dice { numbers: random.new(seed) }
  (mine, file) = (dice.project(), dice.project())
  (top, joint) = (dice.part(file), dice.joint(mine.rig))
  point = if joint is some(at) and at.anchor is some(anchor) {
    some(mine.rig.parts[at.parent].art.anchors[anchor].name)
  } else {
    none
  }

  taken = intake.add(mine, file, top, joint)
  expect outline(taken.project, mine.rig.next_id)
    == model.added(mine, file, top, joint?.parent, point)
  expect_mine_kept(mine, taken.project, none)
  expect_copies_alike(file, taken)
}

test "updating matches the model, keeps my work, and does nothing a second time" (seed: u32) {
  var dice = Dice { numbers: random.new(seed) }
  (mine, file) = (dice.project(), dice.project())
  (top, target) = (dice.part(file), dice.part(mine))
  unticked = mine.rig.parts.keys().filter(_ => dice.below(3) == 0)

  taken = intake.update(mine, file, top, target, unticked)
  redrawn = taken.redrawings.map(it => it.id)
  expect Outline { ..outline(taken.project, mine.rig.next_id), redrawn }
    == model.updated(mine, file, top, target, unticked)
  expect_mine_kept(mine, taken.project, target)
  expect_copies_alike(file, taken)

  again = intake.update(taken.project, file, top, target, unticked)
  expect project_file.write(again.project) == project_file.write(taken.project)
  expect again.redrawings.all(it => unticked.has(it.id))
}
