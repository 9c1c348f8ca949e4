// What a part is made of.
import json { Json }
import ./geometry { Frame, Orientation, Point }
import ./grid { Grid }

pub type PartId = Int
pub type AnchorId = Int
pub type RampId = Int

// A named attachment point, at a cell of its part's grid.
pub data Anchor is Json { name: Text, at: Point }

// What one artist contributes. It's the same in every pose and costume.
pub data Art is Json {
  name: Text,
  artist: Text,
  grid: Grid,
  pivot: Point = Point {},  // The cell that sits on the parent's attachment point.
  anchors: Map<AnchorId, Anchor> = Map(),
  ramp: RampId? = none,  // With none, the part inherits its parent's.
}

// Where a part hangs. With no anchor, that's its parent's pivot.
pub data Joint is Json { parent: PartId, anchor: AnchorId? = none }

// How a part stands in one pose. The frame is measured from its joint.
pub data Stance is Json { frame: Frame = Frame {}, is_behind: Bool = false }

pub data Part is Json {
  art: Art,
  joint: Joint?,
  stances: List<Stance>,  // There's one for each pose.
  depth: Size,            // How many parts are above this one.
  order: Int,             // Of two siblings, the one with the higher number is painted later.
}

pub fn Art.has_anchor(self, anchor: AnchorId?) -> Bool { @anchors.has(anchor else return true) }

// The cell that a child hangs from.
pub fn Art.cell_of(self, anchor: AnchorId?) -> Point {
  claim if anchor is none { result == @pivot }
  claim every id, point in @anchors {
    if anchor == id { result == point.at }
  }

  if anchor is some(id) and @anchors.get(id) is some(found) { found.at } else { @pivot }
}

pub fn Part.parent(self) -> PartId? { @joint?.parent }

// How a part is drawn in a pose. With no parent it's behind nothing, though it keeps its flag for
// the next one.
pub fn Part.stance_in(self, pose: Size) -> Stance {
  Stance { ..@stances[pose], is_behind: @joint is not none and @stances[pose].is_behind }
}

pub fn Art.add_anchor(edit self, anchor: Anchor) -> AnchorId {
  id = (@anchors.keys().max() else 0) + 1
  @anchors[id] = anchor
  id
}

// Moves an attachment point, or with none, the pivot.
pub fn Art.place(edit self, anchor: AnchorId?, at: Point) {
  match anchor {
    some(id) => @anchors[id].at = at
    none => @pivot = at
  }
}

// Each attachment point, and then none for the pivot.
pub fn Art.points(self) -> List<AnchorId?> {
  var points: List<AnchorId?> = @anchors.map((id, _) => some(id))
  points.push(none)
  points
}

pub fn Art.name_of(self, anchor: AnchorId?) -> Text {
  if anchor is some(id) and @anchors.get(id) is some(found) { found.name } else { "pivot" }
}

// The names that a new point, or the one that's being renamed, can't have. The pivot's comes first.
pub fn Art.taken_names(self, except: AnchorId? = none) -> List<Text> {
  others = @anchors.filter((id, _) => id != except)
  [@name_of(none)] + others.map((_, anchor) => copy anchor.name)
}

// Such as "2 right, 1 up, drawn behind". The directions are those of the parent's own drawing.
pub fn Stance.summary(self) -> Text {
  Point { x, y } = @frame.origin
  var words = List<Text>()
  if x != 0 {
    words.push("{x.abs()} {if x > 0 { "right" } else { "left" }}")
  }

  if y != 0 { words.push("{y.abs()} {if y > 0 { "down" } else { "up" }}") }
  if words.is_empty() { words.push("no offset") }

  Orientation { swaps, flips_x, flips_y } = @frame.orientation
  if describe(swaps, flips_x, flips_y) is some(facing) { words.push(facing) }
  if @is_behind { words.push("drawn behind") }
  words.join(", ")
}

table describe(swaps: Bool, flips_x: Bool, flips_y: Bool) -> Str? {
  false | false | false => none
  false | true  | false => "flipped left to right"
  false | false | true  => "flipped top to bottom"
  false | true  | true  => "turned halfway"
  true  | true  | false => "turned clockwise"
  true  | false | true  => "turned counterclockwise"
  true  | _     | _     => "turned and flipped"
}
