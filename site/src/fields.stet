// The fields that are saved on Enter or on being left, and what each does with its text.
import colors
import ./geometry { Point }
import ./grid { max_side }
import ./names
import ./parts { AnchorId, Joint, PartId, RampId }
import ./project { Project }
import ./ramp { Ramp, Shade }
import ./subject { Subject }

// A field names its own point or ramp, so its text gets there whatever has been selected since.
pub type Field =
  | point_name(part: PartId, anchor: AnchorId)
  | column(part: PartId, anchor: AnchorId?)
  | row(part: PartId, anchor: AnchorId?)
  | ramp_name(ramp: RampId)
  | shade(ramp: RampId, shade: Shade)

// Text that makes no sense changes nothing. Nor does text for what another tab has removed.
pub fn Field.enter(self, edit project: Project, typed: Str) {
  text = names.tidy(typed) else return
  if not @subject().is_in(project) { return }

  match self {
    :point_name(part, anchor) => project.rig.change_art(part, art => {
      art.anchors[anchor].name = names.unused(text, art.taken_names(except: anchor))
    })
    :column(part, anchor) => if coordinate(text) is some(x) {
      project.rig.change_art(part, art => art.place(anchor, Point(x, art.cell_of(anchor).y)))
    }
    :row(part, anchor) => if coordinate(text) is some(y) {
      project.rig.change_art(part, art => art.place(anchor, Point(art.cell_of(anchor).x, y)))
    }
    :ramp_name(ramp) => {
      others = project.ramps.filter((other, _) => other != ramp).map((_, other) => copy other.name)
      project.set_ramp(ramp, Ramp(names.unused(text, others), project.ramps[ramp].shades))
    }
    :shade(ramp, shade) => if colors.parse(text) is some(color) {
      project.set_ramp(ramp, project.ramps[ramp].with_shade(shade, color))
    }
  }
}

pub fn Field.subject(self) -> Subject {
  match self {
    :point_name(parent, anchor) => :joint(Joint { parent, anchor })
    :column(parent, anchor) | :row(parent, anchor) => :joint(Joint { parent, anchor })
    :ramp_name(ramp) | :shade(ramp, _) => :ramp(ramp)
  }
}

// Gives none for a number that is far outside any grid.
fn coordinate(text: Str) -> Int? {
  number = try text.to_int()
  if -max_side < number < max_side { number } else { none }
}
