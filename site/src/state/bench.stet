// What's on the workbench: one variant, and the part that's selected in it.
import ../area { Area }
import ../axis { Axis, Bookmark }
import ../merges { merging_seams }
import ../parts { Part, PartId }
import ../picture { compose }
import ../project { Variant }
import ../subject { Subject }
import ./document

var wanted_pose = Bookmark {}
var wanted_costume = Bookmark {}
var wanted_part: PartId? = none

// What was chosen may since have been deleted or undone, here or in another tab.
pub live variant = Variant {
  pose: Axis.pose.find(document.current, @wanted_pose),
  costume: Axis.costume.find(document.current, @wanted_costume),
}

live variant_names = Axis.all.map(it => it.names_in(document.current))

task move_bookmarks {
  restart on @variant_names

  show(@variant)
}

pub live selected: PartId? = match @wanted_part {
  some(id) if document.current.rig.parts.has(id) => id
  else => document.current.rig.children(none).first()
}

pub live selected_part: Part? = @selected.map(id => copy document.current.rig.parts[id])

pub live composed = compose(document.current, @variant)
pub live hidden = @composed.hidden_parts()
pub live seams = merging_seams(@composed)

// This ignores a draft, so that the stage doesn't zoom under the pointer in the middle of a drag.
pub live bounds = Area.for_rig(document.settled.rig)

pub fn show(chosen: Variant) {
  @wanted_pose = Axis.pose.bookmark(document.current, chosen)
  @wanted_costume = Axis.costume.bookmark(document.current, chosen)
}

// The pose or the costume that's showing. `variant` follows it if catching up shifts its list.
pub fn showing(axis: Axis) -> Subject {
  :named(axis, axis.bookmark(document.current, @variant).name)
}

pub fn clear() {
  show(Variant { pose: 0, costume: 0 })
  @wanted_part = none
}

pub fn select(id: PartId?) { @wanted_part = id }

pub fn name_of(id: PartId) -> Text { document.current.rig.name_of(id) }
