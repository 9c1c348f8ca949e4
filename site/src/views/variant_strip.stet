// The poses or the costumes, each as a small live picture to pick it by.
import icons { Icon }
import widgets/menus { Menu, MenuItem }
import widgets/toasts
import ../axis { Axis }
import ../picture { compose }
import ../project { Project, Variant }
import ../state/bench
import ../state/document
import ./form_dialog { NameDialog }
import ./sprite { Sprite }

pub view VariantStrip(axis: Axis) {
  <section class="strip strip-{axis.name}" aria-label={axis.title}>
    <header><h2>{axis.title}</h2><StripMenu axis={axis}/></header>
    <div class="choices">
      for position, name in axis.names_in(document.current) key position {
        <Choice name={name} variant={axis.with_position(bench.variant, position)}/>
      }
    </div>
  </section>
}

view Choice(name: Str, variant: Variant) {
  // Composing all of these at each step of a drag would slow it, so they wait for its end.
  live pixels = compose(document.settled, variant).visible.values()

  <button
    class="plain choice"
    aria-pressed={variant == bench.variant}
    on.click={bench.show(variant)}
  >
    <Sprite pixels={@pixels} area={bench.bounds.padded(1).squared()} aria-hidden="true"/>
    <span>{name}</span>
  </button>
}

// A form keeps the name that it was opened for, since another tab may shift the list meanwhile.
type Question = new_name(like: Text) | other_name(named: Text)

view StripMenu(axis: Axis) {
  var asking: Question? = none
  live all = axis.names_in(document.current)
  live name = @all[axis.position(bench.variant)]

  fn add(new_name: Str, like: Str) {
    if change_named(axis, like, (it, position) => axis.add(edit it, new_name, position)) {
      bench.show(axis.with_position(bench.variant, @all.size - 1))
    }
  }

  <Menu class="ghost icon small" aria-label="Add, rename or delete a {axis.name}">
    view label() { <Icon name={icons.ellipsis}/> }
    <MenuItem on.click={@asking = :new_name(@name)}>"New {axis.name}…"</MenuItem>
    <MenuItem on.click={@asking = :other_name(@name)}>"Rename {@name}…"</MenuItem>
    <MenuItem
      disabled={@all.size == 1}
      on.click={change_named(axis, @name, (it, position) => axis.remove(edit it, position))}
    >
      "Delete {@name}"
    </MenuItem>
  </Menu>
  if @asking is some(:new_name(like)) {
    <NameDialog
      title="A new {axis.name}"
      hint="It starts as a copy of {like}."
      on.accept={add(value, like)}
      on.close={@asking = none}
    />
  }
  if @asking is some(:other_name(named)) {
    <NameDialog
      title="Rename {named}"
      name={named}
      on.accept={change_named(axis, named, (it, position) => axis.rename(edit it, position, value))}
      on.close={@asking = none}
    />
  }
}

// Finds the name in the newest project, and gives false if the change wasn't made.
fn change_named<E>(
  axis: Axis,
  name: Str,
  make_change: fn(edit Project, Size) fails E,
) -> ignorable Bool fails E {
  var is_found = false
  is_saved = document.change([], it => if axis.names_in(it).find(name) is some(position) {
    is_found = true
    make_change(edit it, position)
  })

  if not is_found {
    toasts.show("Another tab has renamed or deleted {name}.", kind: :error)
  }

  is_found and is_saved
}
