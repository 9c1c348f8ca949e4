// Makes random edits, and compares every variant with the slow model in model.tests. The brief's
// rules are then tried on the pictures themselves.
import colors
import ./axis { Axis }
import ./fixtures { drawn, dressed, figure }
import ./geometry { Direction, Motion, Point }
import ./in_place
import ./model
import ./parts { Joint, PartId, RampId }
import ./merges { merging_seams }
import ./picture { Pixel, compose, pixels_of }
import ./project { Project, Variant }
import ./project_file
import ./ramp { Ramp }
import ./redressing
import ./rig { Rig, Scope }
import ./sheet { Sheet }

// The numbers are small, so that parts often cover each other.
type Pick = Int where 0 <= it < 12
type Nudge = Int where -2 <= it <= 2

data Edit { part: Pick, change: Change }

type Spot = stage | tip(part: Pick) | pivot(part: Pick)

// The cases are in one list, so that each is drawn about as often as any other.
type Change =
  | add_root(look: Pick)
  | add_at_tip(look: Pick)
  | add_at_pivot(look: Pick)
  | add_variants(axis: Axis, like: Pick)
  | delete_variants(axis: Axis, position: Pick)
  | shift(scope: Pick, x: Nudge, y: Nudge)
  | orient(scope: Pick, motion: Pick)
  | set_behind(scope: Pick, is_behind: Bool)
  | snap(scope: Pick)
  | rehang(joint: Spot)
  | reorder(sibling: Pick)
  | move_tip(x: Nudge, y: Nudge)
  | move_pivot(x: Nudge, y: Nudge)
  | redraw(look: Pick)
  | set_ramp(ramp: Pick)
  | dye(costume: Pick, ramp: Pick)
  | set_worn(costume: Pick, is_worn: Bool)
  | delete

const shapes = ["1", "23\n4.", ".5\n51\n.2", "333\n333", "..", "12345"]
const artists = ["Ana", "Eva", "Flor", "Bia", "Eva"]
const orientations: List<Motion> = [:flip_x, :flip_y, :turn]

fn pick(rig: Rig, choice: Pick) -> PartId? { rig.parts.keys().get(choice % max(rig.parts.size, 1)) }

fn pick_joint(rig: Rig, spot: Spot) -> Joint? {
  match spot {
    :stage => none
    :tip(part) => Joint { parent: try pick(rig, part), anchor: 1 }
    :pivot(part) => Joint { parent: try pick(rig, part) }
  }
}

fn pick_scope(rig: Rig, choice: Pick) -> Scope {
  pose = choice % (rig.poses.size + 1)
  if pose == rig.poses.size { :every_pose } else { :one_pose(pose) }
}

fn pick_ramp(project: Project, choice: Pick) -> RampId? {
  project.ramps.keys().get(choice % (project.ramps.size + 1))
}

fn variants_of(project: Project) -> List<Variant> {
  poses = project.rig.poses.size
  List.filled_by(poses * project.costumes.size, n => Variant {
    pose: n % poses,
    costume: n / poses,
  })
}

// Three of the fourth ramp's shades just merge with those of the grays, and two just don't.
fn first_project() -> Project {
  var project = dressed(figure())
  project.rig.add_pose("Other", 0)
  _ = project.add_ramp(
    Ramp("Nearly gray", [u8(60), 113, 161, 214, 240].map(n => colors.rgb(n, n, n)))
  )
  project
}

fn edited(edits: [Edit]) -> Project {
  var project = first_project()
  for step in edits { apply(edit project, step) }

  project
}

fn apply(edit project: Project, step: Edit) {
  match step.change {
    :add_root(look) => add_part(edit project.rig, :stage, look)
    :add_at_tip(look) => add_part(edit project.rig, :tip(step.part), look)
    :add_at_pivot(look) => add_part(edit project.rig, :pivot(step.part), look)
    :add_variants(axis, like) => axis.add(edit project, "More", like % axis.names_in(project).size)
    :delete_variants(axis, position) => {
      count = axis.names_in(project).size
      if count > 1 { axis.remove(edit project, position % count) }
    }
    else => change_part(edit project, pick(project.rig, step.part) else return, step.change)
  }
}

fn add_part(edit rig: Rig, spot: Spot, look: Pick) {
  art = drawn("Extra {look}", artists[look % 5], shapes[look % 6], tip: Point(1, -1))
  _ = rig.add(art, pick_joint(rig, spot))
}

fn change_part(edit project: Project, id: PartId, change: Change) {
  was = copy project
  (rig, costumes) = (was.rig, was.costumes.size)
  match change {
    :shift(scope, x, y) => project.rig.move(id, :shift(Point(x, y)), pick_scope(rig, scope))
    :orient(scope, motion) => project.rig.move(id, orientations[motion % 3], pick_scope(rig, scope))
    :set_behind(scope, is_behind) => project.rig.set_behind(id, is_behind, pick_scope(rig, scope))
    :snap(scope) => project.rig.snap(id, pick_scope(rig, scope))
    :rehang(spot) => {
      joint = pick_joint(rig, spot)
      if joint is some(at) and model.path_to(rig, at.parent).has(id) { return }
      project.rig.hang_held_in_front(id, joint)
    }
    :reorder(sibling) => project.rig.place_before(id, pick(rig, sibling))
    :move_tip(x, y) => project.rig.change_art(id, art => art.place(1, Point(x, y)))
    :move_pivot(x, y) => project.rig.change_art(id, art => art.place(none, Point(x, y)))
    :redraw(look) =>
      project.rig.change_art(id, art => art.grid = drawn("", "", shapes[look % 6]).grid)
    :set_ramp(ramp) => project.rig.change_art(id, art => art.ramp = pick_ramp(was, ramp))
    :dye(costume, ramp) => project.dye(id, costume % costumes, pick_ramp(was, ramp))
    :set_worn(costume, is_worn) => project.set_worn(id, costume % costumes, is_worn)
    :delete => project.remove_branch(id)
    else => panic("that isn't a change to a part")
  }
}

fn expect_modeled(project: Project, variant: Variant) {
  picture = compose(project, variant)
  seen = model.visible(project, variant)
  expect picture.visible == seen
  expect picture.hidden_parts() == model.hidden(project, variant, seen.values())
  expect picture.credits(project.rig) == model.credits(project.rig, seen.values())
  expect merging_seams(picture) == model.seams(seen.values())
}

test "pictures, credits, hidden parts and merges match the model" (edits: List<Edit>) {
  var project = first_project()
  for index, step in edits {
    apply(edit project, step)

    // A later deletion may take away what this edit did, so one variant is looked at now.
    variants = variants_of(project)
    expect_modeled(project, variants[index % variants.size])
  }

  for variant in variants_of(project) { expect_modeled(project, variant) }
}

test "the sheet and its credits match the model" (edits: List<Edit>) {
  project = edited(edits)
  all = Sheet(project)
  var colors_at = Map<Point, u32>(), places = List<Point>(), lines: List<Text> = ["Test", ""]
  for variant in variants_of(project) {
    seen = model.visible(project, variant)
    places.append(seen.keys())
    for at, pixel in seen {
      x = variant.pose * all.window.width + at.x - all.window.left
      y = variant.costume * all.window.height + at.y - all.window.top
      colors_at[Point(x, y)] = pixel.color.rgba
    }

    names = model.credits(project.rig, seen.values()).map(credit => copy credit.artist)
    title = "{project.costumes[variant.costume].name}, {project.rig.poses[variant.pose]}"
    lines.push("{title}: {if names.is_empty() { "Nobody" } else { names.join(", ") }}")
  }

  expect all.pixels().size == colors_at.size
  expect Map.of(all.pixels(), pixel => (pixel.at, pixel.color.rgba)) == colors_at
  expect all.credits_text(project.title) == "{lines.join("\n")}\n"

  // The window has a margin of one pixel on every side.
  (xs, ys) = (places.map(at => at.x - all.window.left), places.map(at => at.y - all.window.top))
  expect (xs.min() else 1, xs.max() else 1) == (1, all.window.width - 2)
  expect (ys.min() else 1, ys.max() else 1) == (1, all.window.height - 2)
}

test "flipping twice restores every picture" (
  edits: List<Edit>,
  part: Pick,
  scope: Pick,
  flip: Pick,
) {
  before = edited(edits)
  var after = copy before
  for _ in 0..2 {
    apply(edit after, Edit { part, change: :orient(scope, flip % 2) })
  }

  for variant in variants_of(before) { expect compose(after, variant) == compose(before, variant) }
}

test "a flip in place matches the model, and a second restores the project" (
  edits: List<Edit>,
  scope_choice: Pick,
  costume_choice: Pick,
  direction: Direction,
) {
  before = edited(edits)
  (scope, costume) = (pick_scope(before.rig, scope_choice), costume_choice % before.costumes.size)
  poses = List.filled_by(before.rig.poses.size, pose => Size(pose))
  for top, _ in before.rig.parts {
    var after = copy before
    boxless = in_place.flip(edit after, top, direction, scope, costume)
    boxes = poses.map(pose => model.box_of(before, top, direction, Variant { pose, costume }))
    expect boxless == poses.filter(pose => scope.has(pose) and boxes[pose] is none)

    // The one costume's box holds for every costume, and for the parts that it leaves off.
    for variant in variants_of(before) {
      for id, _ in before.rig.parts {
        is_flipped = scope.has(variant.pose) and model.path_to(before.rig, id).has(top)
        var pixels = model.own_pixels(before, id, variant)
        if is_flipped and boxes[variant.pose] is some(box) {
          for edit pixel in pixels { pixel.at = model.mirrored(pixel.at, box, direction) }
        }

        expect pixels_of(after, id, variant) == pixels
      }
    }

    expect in_place.flip(edit after, top, direction, scope, costume) == boxless and after == before
  }
}

test "rehanging shifts no pixel of any part" (edits: List<Edit>, part: Pick, joint: Spot) {
  before = edited(edits)
  var after = copy before
  apply(edit after, Edit { part, change: :rehang(joint) })
  for variant in variants_of(before) {
    for id, _ in before.rig.parts {
      // Each pixel keeps its shade, in whatever ramp the part now inherits.
      old_shades = model.shades_of(before, id, variant.costume)
      new_shades = model.shades_of(after, id, variant.costume)
      recolored = pixels_of(before, id, variant).map(pixel => {
        Pixel {
          ..pixel,
          color: new_shades[old_shades.find(pixel.color) else panic("it's a shade")],
        }
      })

      expect pixels_of(after, id, variant) == recolored
    }
  }
}

test "the costumes that a move changes match the model" (
  edits: List<Edit>,
  part: Pick,
  joint: Spot,
) {
  before = edited(edits)
  id = pick(before.rig, part) else return
  var after = copy before
  apply(edit after, Edit { part, change: :rehang(joint) })
  expect model.redressed(before, after, id) == redressing.Change.all.map(change => {
    change.costumes(before, after, id).map(at => copy after.costumes[at].name)
  })
}

test "whatever the edits, the project reads back" (edits: List<Edit>) {
  project = edited(edits)
  expect project_file.read(project_file.write(project)) == project
}
