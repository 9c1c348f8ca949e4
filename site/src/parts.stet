// What a part is made of.
import json { Json }
import ./geometry { Frame, Point }
import ./grid { Grid }

pub type PartId = Int
pub type AnchorId = Int
pub type RampId = Int

// A named attachment point, at a cell of its part's grid.
pub data Anchor is Json { name: Text, at: Point }

// What one artist contributes. It's the same in every pose and costume.
pub data Art is Json {
  name: Text,
  artist: Text,
  grid: Grid,
  pivot: Point = Point {},  // The cell that sits on the parent's attachment point.
  anchors: Map<AnchorId, Anchor> = Map(),
  ramp: RampId? = none,  // With none, the part inherits its parent's.
}

// Where a part hangs. With no anchor, that's its parent's pivot.
pub data Joint is Json { parent: PartId, anchor: AnchorId? = none }

// How a part stands in one pose. The frame is measured from its joint.
pub data Stance is Json { frame: Frame = Frame {}, is_behind: Bool = false }

pub data Part is Json {
  art: Art,
  joint: Joint?,
  stances: List<Stance>,  // There's one for each pose.
  depth: Size,            // How many parts are above this one.
  order: Int,             // Of two siblings, the one with the higher number is painted later.
}

pub fn Art.has_anchor(self, anchor: AnchorId?) -> Bool { @anchors.has(anchor else return true) }

// The cell that a child hangs from.
pub fn Art.cell_of(self, anchor: AnchorId?) -> Point {
  if anchor is some(id) and @anchors.get(id) is some(found) { found.at } else { @pivot }
}

pub fn Part.parent(self) -> PartId? { @joint?.parent }

pub fn Art.add_anchor(edit self, anchor: Anchor) -> AnchorId {
  id = (@anchors.keys().max() else 0) + 1
  @anchors[id] = anchor
  id
}
