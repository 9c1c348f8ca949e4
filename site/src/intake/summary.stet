// What a member is told before they confirm.
part of intake

// What differs, since a moved point doesn't show in a drawing.
pub fn Redrawing.changes(self) -> List<Text> {
  var changes = List<Text>()
  if @before.grid != @after.grid { changes.push("drawing") }
  if @before.pivot != @after.pivot { changes.push("pivot") }
  if @before.anchors != @after.anchors { changes.push("points") }
  if @before.artist != @after.artist { changes.push("artist") }
  changes
}

// `is_worn` is whether any of my costumes would wear it.
pub data Arrival { key id: PartId, name: Text, is_worn: Bool }

pub fn Intake.arrivals(self) -> List<Arrival> {
  @copies.values().map(id => {
    var is_worn = false
    for costume in 0..@project.costumes.size {
      if @project.is_worn(id, costume) { is_worn = true }
    }

    Arrival { id, name: @project.rig.name_of(id), is_worn }
  })
}

pub fn Intake.new_ramps(self, mine: Project) -> List<Text> {
  @project.ramps.filter_map((id, ramp) => if mine.ramps.has(id) { none } else { copy ramp.name })
}

// My ramps that new parts use, and that have other shades in the file.
pub fn Intake.differing_ramps(self, file: Project) -> List<Text> {
  costumes = List.filled_by(@project.costumes.size, at => some(Size(at)))
  used = ramps_used(@project, @copies.values(), costumes).map(id => copy @project.ramps[id])
  theirs = file.ramps.values()
  found = names.positions(used.map(it => copy it.name), theirs.map(it => copy it.name))

  var differing = List<Text>()
  for at, ramp in used {
    namesake = found[at] else panic("a new part's ramps are named after the file's")
    if theirs[namesake].shades != ramp.shades { differing.push(ramp.name) }
  }

  differing
}

// The file's poses or costumes that I lack. They only matter if parts are added.
pub fn Intake.not_coming(self, axis: Axis, file: Project) -> List<Text> {
  if @copies.is_empty() { return [] }

  found = namesakes(axis, file, @project)
  var lacking = List<Text>()
  for at, name in axis.names_in(file) {
    if found[at] is none { lacking.push(name) }
  }

  lacking
}
