// The open project, which is saved in the browser. Every change to it goes through this file.
import storage
import extra/undo { History }
import widgets/toasts
import ../project { Project }
import ../project_file
import ../sample/sample

var history = History<Project>.new(max_steps: 200)

// The project as a drag or a stroke has it so far. It's shown at once, and saved at the end.
var draft: Project? = none

live saved = storage.slot(
  "project",
  sample.project(),
  from_text: project_file.read,
  to_text: project_file.write,
  on.outside_change: forget_own_work(),
)

pub live current: Project = @draft else @saved.value
pub live settled: Project = @saved.value
pub live has_draft = @draft is not none
pub live is_unreadable = @saved.is_unreadable
pub live can_undo = @history.can_undo()
pub live can_redo = @history.can_redo()

// Once another tab has saved, an old step or a draft would erase what it did.
fn forget_own_work() {
  @history.clear()
  @draft = none
}

// Makes a change, as one step for Undo. If it fails, nothing is changed.
pub fn change<E>(make_change: fn(edit Project) fails E) fails E {
  var next = start_afresh()
  make_change(edit next)
  save(next)
}

// Drops any draft, and gives the newest saved project.
fn start_afresh() -> Project {
  @draft = none
  @saved.read_again()
  @saved.value
}

fn save(next: Project) {
  if next == @saved.value { return }
  if not project_file.is_acceptable(next) {
    return toasts.show("That change is out of range, so it wasn't made.", kind: :error)
  }

  @history.record(@saved.value)
  @saved.set(next)
}

pub fn begin_draft() { @draft = start_afresh() }
pub fn drop_draft() { @draft = none }

// This does nothing if the draft has been dropped, as when a key interrupts a drag.
pub fn change_draft<E>(make_change: fn(edit Project) fails E) fails E {
  var next = copy (@draft else return)
  make_change(edit next)
  @draft = next
}

pub fn keep_draft() {
  @saved.read_again()
  save(replace(edit @draft, none) else return)
}

pub fn step_back() {
  var next = start_afresh()
  if @history.undo(edit next) { @saved.set(next) }
}

pub fn step_forward() {
  var next = start_afresh()
  if @history.redo(edit next) { @saved.set(next) }
}
