// The steps that Undo and Redo go through. stored.stet records one as it saves.
import extra/undo { History }
import ../project { Project }

// A single change is one step. Those of a burst share a step until the burst ends, or a typed grid
// would use up all of Undo. A replacement is a step that opens another project.
pub type Kind = single | burst | replacement

data Step { project: Project, opening: Int }

var steps = History<Step>.new(max_steps: 200)

// This goes up when another project replaces the open one, and back down when that's undone.
var opening = 0

// Whether the newest step is a burst of keys that may go on.
var is_in_burst = false

pub live can_undo = @steps.can_undo()
pub live can_redo = @steps.can_redo()

pub fn record(before: Project, kind: Kind) {
  if not (kind == :burst and @is_in_burst) {
    @steps.record(Step { project: before, opening: @opening })
  }

  @is_in_burst = kind == :burst
  if kind == :replacement { @opening += 1 }
}

pub fn end_burst() { @is_in_burst = false }

pub fn clear() {
  @steps.clear()
  end_burst()
}

pub type Way = back | forward

// Where a step leads, and whether that's to another project than the open one.
pub data Destination { project: Project, is_another: Bool }

// Gives none if there's no step that way.
pub fn step(way: Way, from: Project) -> Destination? {
  var reached = Step { project: from, opening: @opening }
  has_moved = if way == :back { @steps.undo(edit reached) } else { @steps.redo(edit reached) }
  if not has_moved { return none }

  end_burst()
  is_another = reached.opening != @opening
  @opening = reached.opening
  Destination { project: take reached.project, is_another }
}
