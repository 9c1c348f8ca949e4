// What a control acts on, and how to tell that it's still the one that was meant.
//
// An id isn't enough for that. Another project has the same ids, and so has a part, a point or a
// ramp that's added after an Undo. So whatever has to remember a subject keeps its Identity, and
// later asks whether it's still there. How much it notices depends only on the kind of subject:
//
// - A part goes by how often its id has come into use, so it can be renamed and redrawn.
// - A drawing goes by its part and its grid. It's for text that would replace all of it.
// - A point goes by its part and its name.
// - A ramp, a pose or a costume goes by its name.
import ./axis { Axis }
import ./parts { Joint, PartId, RampId }
import ./project { Project }

// No joint, or no ramp, is always there.
pub type Subject =
  | part(PartId)
  | drawing(PartId)
  | joint(Joint?)
  | ramp(RampId?)
  | named(Axis, Text)

// `id_uses` is for a subject that has a part, and `mark` for one that goes by more than it says.
pub type Identity { pub readonly subject: Subject, id_uses: Int?, mark: Text? }

pub fn Subject.identity_in(self, project: Project, id_uses: Map<PartId, Int>) -> Identity {
  Identity {
    subject: self,
    id_uses: @part_id().map(id => id_uses.get(id) else 0),
    mark: @mark_in(project),
  }
}

pub fn Identity.is_in(self, project: Project, id_uses: Map<PartId, Int>) -> Bool {
  @subject.is_in(project) and @subject.identity_in(project, id_uses) == self
}

// Whether the project has it, or something else in its place.
pub fn Subject.is_in(self, project: Project) -> Bool {
  match self {
    :part(id) | :drawing(id) => project.rig.parts.has(id)
    :joint(joint) => project.rig.has_joint(joint)
    :ramp(ramp) => project.ramps.has(ramp else return true)
    :named(axis, name) => axis.names_in(project).has(name)
  }
}

pub fn Subject.part_id(self) -> PartId? {
  match self {
    :part(id) | :drawing(id) => id
    :joint(joint) => joint?.parent
    :ramp(_) | :named(_, _) => none
  }
}

fn Subject.mark_in(self, project: Project) -> Text? {
  match self {
    :drawing(id) => project.rig.parts.get(id)?.art.grid.text()
    :joint(some(Joint { parent, anchor: some(anchor) })) =>
      project.rig.parts.get(parent)?.art.anchors.get(anchor)?.name
    :ramp(some(id)) => project.ramps.get(id)?.name
    :part(_) | :joint(_) | :ramp(none) | :named(_, _) => none
  }
}
