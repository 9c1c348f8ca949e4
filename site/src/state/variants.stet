// Changes poses and costumes. It goes by their names, since catching up may shift the lists.
import widgets/toasts
import ../axis { Axis }
import ../project { Project }
import ../subject { Subject }
import ./bench
import ./document

// `make_change` is given the name's position in the newest project. `also` has whatever else it
// refers to.
pub fn change_named<E>(
  axis: Axis,
  name: Str,
  make_change: fn(edit Project, Size) fails E,
  also: [Subject] = [],
) -> ignorable Bool fails E {
  document.change(also + [Subject.named(axis, name)], it => {
    make_change(edit it, axis.names_in(it).find(name) else panic("it's a subject"))
  })
}

pub fn add(axis: Axis, name: Str, like: Str) {
  if change_or_explain(axis, like, (it, position) => axis.add(edit it, name, position)) {
    bench.show(axis.with_position(bench.variant, axis.names_in(document.current).size - 1))
  }
}

pub fn rename(axis: Axis, name: Str, new_name: Str) {
  change_or_explain(axis, name, (it, position) => axis.rename(edit it, position, new_name))
}

pub fn remove(axis: Axis, name: Str) {
  change_or_explain(axis, name, (it, position) => axis.remove(edit it, position))
}

// The menu's three jobs say so if the name has gone. No other control does.
fn change_or_explain<E>(
  axis: Axis,
  name: Str,
  make_change: fn(edit Project, Size) fails E,
) -> ignorable Bool fails E {
  if change_named(axis, name, make_change) { return true }
  if not Subject.named(axis, name).is_in(document.current) {
    toasts.show("Another tab has renamed or deleted {name}.", kind: :error)
  }

  false
}
