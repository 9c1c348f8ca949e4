// The poses or the costumes, each as a small live picture to pick it by.
import icons { Icon }
import widgets/menus { Menu, MenuItem }
import ../axis { Axis }
import ../picture { compose }
import ../project { Variant }
import ../state/bench
import ../state/document
import ../state/variants
import ./form_dialog { NameDialog }
import ./sprite { Sprite }

pub view VariantStrip(axis: Axis) {
  <section class="strip strip-{axis.name}" aria-label={axis.title}>
    <header><h2>{axis.title}</h2><StripMenu axis={axis}/></header>
    <div class="choices">
      for position, name in axis.names_in(document.current) key position {
        <Choice name={name} variant={axis.with_position(bench.variant, position)}/>
      }
    </div>
  </section>
}

view Choice(name: Str, variant: Variant) {
  // Composing all of these at each step of a drag would slow it, so they wait for its end.
  live pixels = compose(document.settled, variant).visible.values()

  <button
    class="plain choice"
    aria-pressed={variant == bench.variant}
    on.click={bench.show(variant)}
  >
    <Sprite pixels={@pixels} area={bench.bounds.padded(1).squared()} aria-hidden="true"/>
    <span>{name}</span>
  </button>
}

// A form keeps the name that it was opened for, since another tab may shift the list meanwhile.
type Question = new_name(like: Text) | other_name(named: Text)

view StripMenu(axis: Axis) {
  var asking: Question? = none
  live all = axis.names_in(document.current)
  live name = @all[axis.position(bench.variant)]

  <Menu class="ghost icon small" aria-label="Add, rename or delete a {axis.name}">
    view label() { <Icon name={icons.ellipsis}/> }
    <MenuItem on.click={@asking = :new_name(@name)}>"New {axis.name}…"</MenuItem>
    <MenuItem on.click={@asking = :other_name(@name)}>"Rename {@name}…"</MenuItem>
    <MenuItem disabled={@all.size == 1} on.click={variants.remove(axis, @name)}>
      "Delete {@name}"
    </MenuItem>
  </Menu>
  if @asking is some(:new_name(like)) {
    <NameDialog
      title="A new {axis.name}"
      hint="It starts as a copy of {like}."
      on.accept={variants.add(axis, value, like)}
      on.close={@asking = none}
    />
  }
  if @asking is some(:other_name(named)) {
    <NameDialog
      title="Rename {named}"
      name={named}
      on.accept={variants.rename(axis, named, value)}
      on.close={@asking = none}
    />
  }
}
