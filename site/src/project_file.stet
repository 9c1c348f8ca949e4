// A project as text, for the browser's storage and for the files that members send each other.
import json
import ./geometry { Point }
import ./grid { max_side }
import ./mending { mend }
import ./parts { Part }
import ./project { Project }

// No number in a project is larger, so that adding them up along a branch can't overflow.
const max_number = 1_000_000

// Drawing recurses down the tree, and Chromium runs out of stack somewhere past 1000 parts.
const max_depth_of_tree = 500

pub fn write(project: Project) -> Text { json.encode(project) }

// Why a project can't be opened or saved.
pub type Flaw = damaged | too_deep | stray_point | large_number | no_artist | translucent

pub fn Flaw.message(self) -> Text {
  match self {
    :damaged => "It's damaged, or isn't a project."
    :too_deep => "The tree is too deep. A part can have at most {max_depth_of_tree} parts above it."
    :stray_point =>
      "A point is too far out. Its column and row can be from {1 - max_side} to {max_side - 1}."
    :large_number => "An offset or an id is over {max_number.with_commas()}."
    :no_artist => "A part has no artist."
    :translucent => "A shade isn't opaque."
  }
}

// Decoding tests each type's own rules, such as that the tree has no loop.
pub fn parse(text: Str) -> Project {
  var project = json.try_decode<Project>(text) else fail Flaw.damaged
  if flaw_in(project) is some(flaw) { fail flaw }
  mend(edit project)
  project
}

pub fn read(text: Str) -> Project? {
  parse(text) catch _ { return none }
}

// The page saves only what passes this, so it can always open its own work again.
pub fn is_acceptable(project: Project) -> Bool { flaw_in(project) is none }

pub fn flaw_in(project: Project) -> Flaw? {
  for _, part in project.rig.parts {
    if flaw_in_part(part) is some(flaw) { return flaw }
  }

  if not (is_modest(project.rig.next_id) and project.ramps.all((id, _) => is_modest(id))) {
    return :large_number
  }

  // What's under a translucent pixel would be visible, and yet earn no credit.
  is_opaque = project.ramps.all((_, ramp) => ramp.shades.all(it => it.alpha() == 255))
  if is_opaque { none } else { :translucent }
}

fn flaw_in_part(part: Part) -> Flaw? {
  art = part.art
  if art.artist.is_blank() { return :no_artist }
  if part.depth > max_depth_of_tree { return :too_deep }
  if not (is_near_grid(art.pivot) and art.anchors.all((_, anchor) => is_near_grid(anchor.at))) {
    return :stray_point
  }

  has_modest_numbers = is_modest(part.order)
    and art.anchors.all((id, _) => is_modest(id))
    and part.stances.all(it => is_modest(it.frame.origin.x) and is_modest(it.frame.origin.y))
  if has_modest_numbers { none } else { :large_number }
}

fn is_modest(number: Int) -> Bool { -max_number <= number <= max_number }

// A point may be outside its grid, as it is once the grid has shrunk.
fn is_near_grid(at: Point) -> Bool { -max_side < at.x < max_side and -max_side < at.y < max_side }
