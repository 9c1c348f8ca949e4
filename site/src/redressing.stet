// How a move to another parent has changed the way that a part is worn.
import ./names
import ./parts { PartId, RampId }
import ./project { Project, inherited, wears }

pub table Change | opening: Str {
  left_off       | "It's now left off in"
  worn           | "It's now worn in"
  recolored      | "It takes a different ramp in"
}

// The costumes in which this change has happened to a part, in the project's order.
pub fn Change.costumes(self, before: Project, after: Project, id: PartId) -> List<Size> {
  require before.rig.parts.has(id) and after.rig.parts.has(id)
  require before.costumes.size == after.costumes.size
  claim every at: Size {
    result.has(at) == match self {
      :left_off => wears(before, at, id) and not wears(after, at, id)
      :worn => not wears(before, at, id) and wears(after, at, id)
      :recolored => wears(before, at, id)
        and wears(after, at, id)
        and inherited(before, at, id).ramp != inherited(after, at, id).ramp
    }
  }

  claim every i in 1..result.size { result[i - 1] < result[i] }

  var changed = List<Size>()
  for at in 0..after.costumes.size {
    if change_in(before, after, id, at) == self { changed.push(at) }
  }

  changed
}

fn change_in(before: Project, after: Project, id: PartId, costume: Size) -> Change? {
  require before.rig.parts.has(id) and after.rig.parts.has(id)
  require costume < before.costumes.size and costume < after.costumes.size

  // A costume goes unmentioned just when the part is off both times, or on in the same ramp.
  claim (result is none) == (worn_ramp(before, costume, id) == worn_ramp(after, costume, id))

  is_same_ramp = before.coloring(id, costume).ramp == after.coloring(id, costume).ramp
  match (before.is_worn(id, costume), after.is_worn(id, costume)) {
    (true, false) => :left_off
    (false, true) => :worn
    (true, true) if not is_same_ramp => :recolored
    else => none
  }
}

spec fn worn_ramp(project: Project, costume: Size, id: PartId) -> RampId? {
  if wears(project, costume, id) { inherited(project, costume, id).ramp } else { none }
}

// A sentence for each change that has happened in some costume.
pub fn describe(before: Project, after: Project, id: PartId) -> List<Text> {
  Change.all.filter_map(change => {
    named = change.costumes(before, after, id).map(at => copy after.costumes[at].name)
    if named.is_empty() { none } else { "{change.opening} {names.listed(named)}." }
  })
}
