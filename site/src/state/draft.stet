// A drag or a stroke that's under way. It's shown at once, and saved only at its end.
// document.stet begins it and keeps it, since both of those may save.
import ../project { Project }

// `project` is as the pointer has it so far. `pressed_on` is what was showing at the press, before
// that saved any typing.
pub data Draft { project: Project, pressed_on: Project }

pub var open: Draft? = none
pub live is_open = @open is not none

pub fn begin(take begun: Draft) { @open = begun }

// This does nothing if the draft has been dropped, as when a key interrupts a drag.
pub fn change<E>(make_change: fn(edit Project) fails E) fails E {
  var next = copy (@open else return)
  make_change(edit next.project)
  @open = next
}

pub fn drop() { @open = none }

// Ends the draft, and gives what it had come to.
pub fn finish() -> Project? { @open.take()?.project }
