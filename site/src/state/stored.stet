// The project as the browser stores it. Only document.stet may write it or read it again, which
// package.stet enforces.
import storage
import widgets/toasts
import ../project { Project }
import ../project_file
import ../sample/sample
import ../subject { Identity, Subject }
import ./draft
import ./history { Kind, Way }
import ./id_uses

pub const storage_key = "project"

live slot = storage.slot(
  storage_key,
  sample.project(),
  from_text: project_file.read,
  to_text: project_file.write,
  on.outside_change: forget_own_work(),
)

pub live project = @slot.value
pub live is_unreadable = @slot.is_unreadable
pub live has_failed = @slot.has_failed

// This goes up whenever the project changes, here or in another tab.
pub var revision = 0

pub fn identify(subject: Subject) -> Identity { subject.identity_in(@slot.value, id_uses.counts) }
pub fn still_has(meant: Identity) -> Bool { meant.is_in(@slot.value, id_uses.counts) }

pub fn read_again() {
  id_uses.read_again()
  @slot.read_again()
}

// Once another tab has saved, an old step or a draft would erase what it did.
fn forget_own_work() {
  @revision += 1
  history.clear()
  draft.drop()
}

// Gives false, and saves nothing, if the project is out of range.
pub fn save(next: Project, kind: Kind = :single) -> ignorable Bool {
  if not project_file.is_acceptable(next) {
    toasts.show("That change is out of range, so it wasn't made.", kind: :error)
    return false
  }

  // Another project has other parts, even if it's just like this one.
  count_new_parts(next, kind == :replacement)

  // `==` is quick, but ignores the order of the ramps and the points.
  if next != @slot.value or project_file.write(next) != project_file.write(@slot.value) {
    history.record(@slot.value, kind)
    put(next)
  }

  true
}

pub fn step(way: Way) {
  reached = history.step(way, @slot.value) else return
  count_new_parts(reached.project, reached.is_another)
  put(reached.project)
}

fn count_new_parts(next: Project, is_another: Bool) {
  id_uses.count(next.rig.parts.keys().filter(id => is_another or not @slot.value.rig.parts.has(id)))
}

fn put(next: Project) {
  @revision += 1
  @slot.set(next)
}
