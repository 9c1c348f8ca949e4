// The poses or the costumes, each as a small live picture to pick it by.
import icons { Icon }
import widgets/menus { Menu, MenuItem }
import ../axis { Axis }
import ../picture { compose }
import ../project { Variant }
import ../state/bench
import ../state/document
import ./form_dialog { NameDialog }
import ./sprite { Sprite }

pub view VariantStrip(axis: Axis) {
  <section class="strip strip-{axis.name}" aria-label={axis.title}>
    <header><h2>{axis.title}</h2><StripMenu axis={axis}/></header>
    <div class="choices">
      for position, name in axis.names_in(document.current) key position {
        <Choice name={name} variant={axis.with_position(bench.variant, position)}/>
      }
    </div>
  </section>
}

view Choice(name: Str, variant: Variant) {
  // Composing all of these at each step of a drag would slow it, so they wait for its end.
  live pixels = compose(document.settled, variant).visible.values()

  <button
    class="plain choice"
    aria-pressed={variant == bench.variant}
    on.click={bench.show(variant)}
  >
    <Sprite pixels={@pixels} area={bench.bounds.padded(1).squared()} aria-hidden="true"/>
    <span>{name}</span>
  </button>
}

type Question = new_name | other_name

view StripMenu(axis: Axis) {
  var asking: Question? = none
  live all = axis.names_in(document.current)
  live position = axis.position(bench.variant)
  live name = @all[@position]

  fn add(new_name: Str) {
    added = axis.with_position(bench.variant, @all.size)
    document.change(it => axis.add(edit it, new_name, @position))
    bench.show(added)
  }

  <Menu class="ghost icon small" aria-label="Add, rename or delete a {axis.name}">
    view label() { <Icon name={icons.ellipsis}/> }
    <MenuItem on.click={@asking = :new_name}>"New {axis.name}…"</MenuItem>
    <MenuItem on.click={@asking = :other_name}>"Rename {@name}…"</MenuItem>
    <MenuItem
      disabled={@all.size == 1}
      on.click={document.change(it => axis.remove(edit it, @position))}
    >
      "Delete {@name}"
    </MenuItem>
  </Menu>
  if @asking == :new_name {
    <NameDialog
      title="A new {axis.name}"
      hint="It starts as a copy of {@name}."
      on.accept={add(value)}
      on.close={@asking = none}
    />
  }
  if @asking == :other_name {
    <NameDialog
      title="Rename {@name}"
      name={@name}
      on.accept={document.change(it => axis.rename(edit it, @position, value))}
      on.close={@asking = none}
    />
  }
}
