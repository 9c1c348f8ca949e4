// Makes random edits, and compares every variant with a slow model that shares no geometry with
// the page. The brief's rules are then tried on the pictures themselves.
import ./fixtures { drawn, dressed, figure, tip_of }
import ./geometry { Motion, Point }
import ./parts { PartId }
import ./picture { compose, pixels_of }
import ./project { Project, Variant }
import ./project_file
import ./rig { Rig, Scope }

// The numbers are small, so that parts often cover each other.
type Pick = Int where 0 <= it < 12
type Nudge = Int where -2 <= it <= 2

type Edit =
  | add(parent: Pick, look: Pick)
  | shift(part: Pick, scope: Pick, x: Nudge, y: Nudge)
  | orient(part: Pick, scope: Pick, motion: Pick)
  | send_behind(part: Pick, scope: Pick)
  | rehang(part: Pick, parent: Pick)
  | reorder(part: Pick, sibling: Pick)
  | leave_off(part: Pick)

const shapes = ["1", "23\n4.", ".5\n51\n.2", "333\n333"]
const artists = ["Ana", "Eva", "Flor"]
const orientations: List<Motion> = [:flip_x, :flip_y, :turn]
const variants: List<Variant> = List.filled_by(4, n => Variant { pose: n % 2, costume: n / 2 })

fn pick(rig: Rig, choice: Pick) -> PartId { rig.parts.key_at(choice % rig.parts.size) }

fn scope_of(choice: Pick) -> Scope {
  if choice % 3 == 2 { :every_pose } else { :one_pose(choice % 3) }
}

fn edited(edits: [Edit]) -> Project {
  var project = dressed(figure())
  project.rig.add_pose("Other", 0)
  for step in edits { apply(edit project, step) }

  project
}

fn apply(edit project: Project, step: Edit) {
  was = copy project.rig
  match step {
    :add(parent, look) => {
      art = drawn("Extra", artists[look % 3], shapes[look % 4], tip: Point(1, -1))
      _ = project.rig.add(art, tip_of(pick(was, parent)))
    }
    :shift(part, scope, x, y) =>
      project.rig.move(pick(was, part), :shift(Point(x, y)), scope_of(scope))
    :orient(part, scope, motion) =>
      project.rig.move(pick(was, part), orientations[motion % 3], scope_of(scope))
    :send_behind(part, scope) => project.rig.set_behind(pick(was, part), true, scope_of(scope))
    :rehang(part, parent) => if not path_to(was, pick(was, parent)).has(pick(was, part)) {
      project.rig.rehang(pick(was, part), tip_of(pick(was, parent)))
    }
    :reorder(part, sibling) => project.rig.place_before(pick(was, part), pick(was, sibling))
    :leave_off(part) => project.set_worn(pick(was, part), 1, false)
  }
}

// From the root down to the part.
fn path_to(rig: Rig, id: PartId) -> List<PartId> {
  joint = rig.parts[id].joint else return [id]
  path_to(rig, joint.parent) + [id]
}

// Carries one cell into its parent's grid, and so on up to the stage.
fn carried(rig: Rig, id: PartId, pose: Size, cell: Point) -> Point {
  part = rig.parts[id]
  frame = part.stances[pose].frame
  var x = cell.x - part.art.pivot.x, y = cell.y - part.art.pivot.y
  if frame.orientation.swaps { (x, y) = (y, x) }
  x = frame.origin.x + if frame.orientation.flips_x { -x } else { x }
  y = frame.origin.y + if frame.orientation.flips_y { -y } else { y }

  joint = part.joint else return Point(x, y)
  hook = rig.parts[joint.parent].art.cell_of(joint.anchor)
  carried(rig, joint.parent, pose, Point(hook.x + x, hook.y + y))
}

// Of two parts, the one whose list is greater is in front.
fn nearness(rig: Rig, id: PartId, pose: Size) -> List<Int> {
  var numbers = List<Int>()
  for step in path_to(rig, id) {
    part = rig.parts[step]
    numbers.push(if part.joint is not none and part.stances[pose].is_behind { -1 } else { 1 })
    numbers.push(part.order)
  }

  numbers + [0]
}

fn worn_parts(project: Project, costume: Size) -> List<PartId> {
  left_off = project.costumes[costume].left_off
  project.rig.parts.keys().filter(id => not path_to(project.rig, id).any(it => left_off.has(it)))
}

fn modeled_owners(project: Project, variant: Variant) -> Map<Point, PartId> {
  var owners = Map<Point, PartId>()
  worn = worn_parts(project, variant.costume)
  for id in worn.sorted_by(it => nearness(project.rig, it, variant.pose)) {
    for dot in project.rig.parts[id].art.grid.dots() {
      owners[carried(project.rig, id, variant.pose, dot.at)] = id
    }
  }

  owners
}

test "pictures, credits and hidden parts match the model" (edits: List<Edit>) {
  project = edited(edits)
  for variant in variants {
    picture = compose(project, variant)
    owners = modeled_owners(project, variant)
    seen = Set.of(owners.values())
    expect Map.of(picture.visible.values(), pixel => (pixel.at, pixel.part)) == owners
    expect picture.hidden_parts()
      == Set.of(worn_parts(project, variant.costume).filter(id => not seen.has(id)))

    var counts = Map<Text, Int>()
    for _, id in owners { counts.increment(project.rig.parts[id].art.artist) }
    expect Map.of(picture.credits(project.rig), it => (copy it.artist, it.pixels)) == counts
  }
}

test "flipping twice restores every picture" (
  edits: List<Edit>,
  part: Pick,
  scope: Pick,
  flip: Pick,
) {
  before = edited(edits)
  var after = copy before
  for _ in 0..2 { apply(edit after, :orient(part, scope, flip % 2)) }
  for variant in variants { expect compose(after, variant) == compose(before, variant) }
}

test "rehanging shifts no pixel of any part" (edits: List<Edit>, part: Pick, parent: Pick) {
  before = edited(edits)
  var after = copy before
  apply(edit after, :rehang(part, parent))
  for variant in variants {
    for id, _ in before.rig.parts {
      expect pixels_of(after, id, variant) == pixels_of(before, id, variant)
    }
  }
}

test "whatever the edits, the project reads back" (edits: List<Edit>) {
  project = edited(edits)
  expect project_file.read(project_file.write(project)) == project
}
