// A project as text, for the browser's storage and for the files that members send each other.
import json
import ./geometry { Point }
import ./grid { max_side }
import ./mending { mend }
import ./parts { Part }
import ./project { Project }

// No number in a project is larger, so that adding them up along a branch can't overflow.
const max_number = 1_000_000

// Drawing recurses down the tree, and Chromium runs out of stack somewhere past 1000 parts.
const max_depth_of_tree = 500

pub fn write(project: Project) -> Text { json.encode(project) }

// Decoding tests each type's own rules, such as that the tree has no loop.
pub fn read(text: Str) -> Project? {
  var project = try json.try_decode<Project>(text)
  if not is_acceptable(project) { return none }
  mend(edit project)
  project
}

// The page saves only what passes this, so it can always open its own work again.
pub fn is_acceptable(project: Project) -> Bool {
  is_modest(project.rig.next_id)
    and project.rig.parts.all((_, part) => is_acceptable_part(part))
    // What's under a translucent pixel would be visible, and yet earn no credit.
    and project.ramps.all((id, ramp) => is_modest(id) and ramp.shades.all(it => it.alpha() == 255))
}

fn is_acceptable_part(part: Part) -> Bool {
  not part.art.artist.is_blank()
    and part.depth <= max_depth_of_tree
    and is_modest(part.order)
    and is_near_grid(part.art.pivot)
    and part.art.anchors.all((id, anchor) => is_modest(id) and is_near_grid(anchor.at))
    and part.stances.all(it => is_modest(it.frame.origin.x) and is_modest(it.frame.origin.y))
}

fn is_modest(number: Int) -> Bool { -max_number <= number <= max_number }

// A point may be outside its grid, as it is once the grid has shrunk.
fn is_near_grid(at: Point) -> Bool { -max_side < at.x < max_side and -max_side < at.y < max_side }
