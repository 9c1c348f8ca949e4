// The open project. Every change to it goes through this file, which puts catching up, saving what
// was typed, and the change itself in their order.
import browser
import ../fields { Field }
import ../project { Project }
import ../subject { Subject }
import ./draft { Draft }
import ./history { Kind, Way }
import ./stored
import ./unsaved_typing

pub live current: Project = draft.open?.project else stored.project

// This stands still from a press until its release, so no picture is reframed under the pointer.
pub live settled: Project = draft.open?.pressed_on else stored.project

// A tab that was frozen, or kept for the Back button, has missed what others saved meanwhile.
// Gives false if that took away any of these. Typing is dropped if it took away what that was for.
pub fn catch_up(subjects: [Subject] = []) -> ignorable Bool {
  // What was meant is what the page was showing, so it's noted before the newest save is read.
  meant = subjects.map(it => stored.identify(it))
  typed_for = unsaved_typing.meant_for()

  stored.read_again()

  if not typed_for.all(it => stored.still_has(it)) { unsaved_typing.drop() }
  meant.all(it => stored.still_has(it))
}

// Makes a change to the newest project, as one step for Undo. `subjects` has all that the change
// refers to. If it fails, nothing is changed. Nor is it if a subject has gone or the result is out
// of range, which give false.
pub fn change<E>(
  subjects: [Subject],
  make_change: fn(edit Project) fails E,
  kind: Kind = :single,
) -> ignorable Bool fails E {
  if not prepare_to_change(subjects) { return false }
  var next = copy stored.project
  make_change(edit next)
  stored.save(next, kind: kind)
}

// Puts another project in place of this one, as a step for Undo.
pub fn replace_with(next: Project) {
  prepare_to_change()
  stored.save(next, kind: :replacement)
}

// Undo or Redo.
pub fn step(way: Way) {
  prepare_to_change()
  stored.step(way)
}

// Leaves nothing unsaved, and nothing unheard. Gives false if a subject has gone.
fn prepare_to_change(subjects: [Subject] = []) -> ignorable Bool {
  draft.drop()

  // The subjects are judged first, since the typing may rename one of them.
  are_there = catch_up(subjects)
  save_typing()
  are_there
}

// If a subject has gone, there's no draft, and this gives false.
pub fn begin_draft(subjects: [Subject]) -> ignorable Bool {
  // As for any change, the subjects are judged before the typing is saved.
  are_there = catch_up(subjects)

  // The typing may move the picture, which stays framed as it was pressed until the draft ends.
  pressed_on = copy stored.project
  save_typing()

  if are_there { draft.begin(Draft { project: stored.project, pressed_on }) }
  are_there
}

pub fn keep_draft() {
  // If another tab has saved during the drag, this drops the draft.
  catch_up()
  stored.save(draft.finish() else return)
}

pub fn type_in(field: Field, text: Str) {
  if unsaved_typing.field != field { save_typing() }
  unsaved_typing.hold(field, text)
}

pub fn leave(field: Field) {
  if unsaved_typing.field == field { save_typing() }
}

// Saves any typing as a step of its own. With none, as after a press has saved it, this leaves that
// press's draft alone.
fn save_typing() {
  if unsaved_typing.field is none { return }

  // A draft lacks the typing, so keeping it would erase that.
  draft.drop()
  catch_up()
  (field, text) = unsaved_typing.finish() else return
  var next = copy stored.project
  field.enter(edit next, text) catch _ { panic("typing removes no point") }
  stored.save(next)
}

task catch_up_on_waking {
  loop {
    await Window.wait_for(["visibilitychange", "pageshow"])
    catch_up()
  }
}

// A field gets no blur when its page goes, and a phone may close a hidden page without a word.
task keep_typing {
  loop {
    await Window.wait_for(["pagehide", "visibilitychange"])
    save_typing()
  }
}

// This can't use `router.ask_before_leaving`. With the router in the page, the question that
// follows the choice of a file is dismissed unanswered.
task guard_unsaved_work {
  window.on_beforeunload(leaving => {
    save_typing()
    if stored.has_failed { leaving.prevent_default() }
  })

  await until false
}
