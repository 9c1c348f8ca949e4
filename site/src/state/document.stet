// The open project, which is saved in the browser. Every change to it goes through this file.
import browser
import storage
import widgets/toasts
import ../fields { Field }
import ../project { Project }
import ../project_file
import ../sample/sample
import ../subject { Identity, Subject }
import ./draft { Draft }
import ./history { Kind, Way }
import ./id_uses

// This goes up whenever the project changes, here or in another tab.
pub var revision = 0

data Typing { field: Field, text: Text, part: Identity? }

// Typing follows a point or a ramp that's renamed in plain view, so only its part is remembered.
fn Typing.meant_for(self) -> List<Identity> {
  [some(identify(@field.subject())), @part].filter_map(it => it)
}

// Text that isn't saved yet. It's kept here and not in its field, since a press on a picture
// comes before the field hears that it has been left, and may take the field away.
var typing: Typing? = none

pub const storage_key = "project"

live saved = storage.slot(
  storage_key,
  sample.project(),
  from_text: project_file.read,
  to_text: project_file.write,
  on.outside_change: forget_own_work(),
)

pub fn identify(subject: Subject) -> Identity { subject.identity_in(@saved.value, id_uses.counts) }

pub fn still_has(meant: Identity) -> Bool { meant.is_in(@saved.value, id_uses.counts) }

pub live current: Project = draft.open?.project else @saved.value

// This stands still from a press until its release, so no picture is reframed under the pointer.
pub live settled: Project = draft.open?.pressed_on else @saved.value

pub live is_unreadable = @saved.is_unreadable

// Once another tab has saved, an old step or a draft would erase what it did.
fn forget_own_work() {
  @revision += 1
  history.clear()
  draft.drop()
}

// A tab that was frozen, or kept for the Back button, has missed what others saved meanwhile.
// Gives false if that took away any of these. Typing is dropped if it took away what that was for.
pub fn catch_up(subjects: [Subject] = []) -> ignorable Bool {
  shown = subjects.map(it => identify(it))
  typed_for = @typing?.meant_for() else []
  id_uses.read_again()
  @saved.read_again()
  if not typed_for.all(it => still_has(it)) { @typing = none }
  shown.all(it => still_has(it))
}

task catch_up_on_waking {
  loop {
    await Window.wait_for(["visibilitychange", "pageshow"])
    catch_up()
  }
}

// A field gets no blur when its page goes, and a phone may close a hidden page without a word.
task keep_typing {
  loop {
    await Window.wait_for(["pagehide", "visibilitychange"])
    save_any_typing()
  }
}

// This can't use `router.ask_before_leaving`. With the router in the page, the question that
// follows the choice of a file is dismissed unanswered.
task guard_unsaved_work {
  window.on_beforeunload(leaving => {
    save_any_typing()
    if @saved.has_failed { leaving.prevent_default() }
  })

  await until false
}

// Makes a change to the newest project, as one step for Undo. `subjects` has all that the change
// refers to. If it fails, nothing is changed. Nor is it if a subject has gone or the result is out
// of range, which give false.
pub fn change<E>(
  subjects: [Subject],
  make_change: fn(edit Project) fails E,
  kind: Kind = :single,
) -> ignorable Bool fails E {
  if not start_afresh(subjects) { return false }
  var next = copy @saved.value
  make_change(edit next)
  save(next, kind)
}

// Puts another project in place of this one, as a step for Undo.
pub fn replace_with(next: Project) {
  start_afresh()
  save(next, :replacement)
}

// Drops any draft, catches up, and saves any typing as a step of its own. Gives false if a subject
// has gone.
fn start_afresh(subjects: [Subject] = []) -> ignorable Bool {
  draft.drop()
  are_there = catch_up(subjects)
  if @typing.take() is some(Typing { field, text, .. }) {
    var next = copy @saved.value
    field.enter(edit next, text) catch _ { panic("typing removes no point") }
    save(next, :single)
  }

  are_there
}

fn save(next: Project, kind: Kind) -> ignorable Bool {
  if not project_file.is_acceptable(next) {
    toasts.show("That change is out of range, so it wasn't made.", kind: :error)
    return false
  }

  count_new_parts(next, kind == :replacement)

  // `==` is quick, but ignores the order of the ramps and the points.
  if next != @saved.value or project_file.write(next) != project_file.write(@saved.value) {
    history.record(@saved.value, kind)
    put(next)
  }

  true
}

fn count_new_parts(next: Project, is_another: Bool) {
  ids = next.rig.parts.keys()
  id_uses.count(ids.filter(id => is_another or not @saved.value.rig.parts.has(id)))
}

fn put(next: Project) {
  @revision += 1
  @saved.set(next)
}

pub fn typed_in(field: Field) -> Text? {
  if @typing is some(typing) and typing.field == field { typing.text } else { none }
}

pub fn type_in(field: Field, text: Str) {
  if @typing is some(typing) and typing.field != field { start_afresh() }
  @typing = Typing { field, text, part: field.subject().part_id().map(id => identify(:part(id))) }
}

// If a press has saved the field's text already, this leaves that press's draft alone.
pub fn leave(field: Field) {
  if @typing?.field == field { start_afresh() }
}

fn save_any_typing() {
  if @typing is not none { start_afresh() }
}

// If a subject has gone, there's no draft, and this gives false.
pub fn begin_draft(subjects: [Subject]) -> ignorable Bool {
  are_there = catch_up(subjects)
  pressed_on = copy @saved.value
  start_afresh()
  if are_there { draft.begin(Draft { project: @saved.value, pressed_on }) }
  are_there
}

pub fn keep_draft() {
  catch_up()
  save(draft.finish() else return, :single)
}

// Undo or Redo.
pub fn step(way: Way) {
  start_afresh()
  reached = history.step(way, @saved.value) else return
  count_new_parts(reached.project, reached.is_another)
  put(reached.project)
}
