// What a control acts on, as the page shows it. A save that the tab hasn't heard of may have
// removed it, or given its id to something else.
import ./axis { Axis }
import ./parts { Joint, PartId, RampId }
import ./project { Project }

// A drawing is for a control that would replace all of it. No joint, or no ramp, is always there.
pub type Subject =
  | part(PartId)
  | drawing(PartId)
  | joint(Joint?)
  | ramp(RampId?)
  | named(Axis, Text)

pub fn Subject.part_id(self) -> PartId? {
  match self {
    :part(id) | :drawing(id) => id
    :joint(joint) => joint?.parent
    :ramp(_) | :named(_, _) => none
  }
}

// What tells it from another with its id, or none if the project doesn't have it. A part needs no
// mark, since the browser counts the uses of its id.
pub fn Subject.mark_in(self, project: Project) -> Text? {
  match self {
    :part(id) => if project.rig.parts.has(id) { "" } else { none }
    :drawing(id) => project.rig.parts.get(id)?.art.grid.text()
    :joint(none) | :ramp(none) => ""
    :joint(some(joint)) if project.rig.has_joint(joint) =>
      project.rig.parts[joint.parent].art.name_of(joint.anchor)
    :joint(_) => none
    :ramp(some(id)) => project.ramps.get(id)?.name
    :named(axis, name) => if axis.names_in(project).has(name) { name } else { none }
  }
}
