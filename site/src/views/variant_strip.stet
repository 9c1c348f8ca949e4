// The poses or the costumes, each as a small live picture to pick it by.
import ../picture { compose }
import ../project { Project, Variant }
import ../state/bench
import ../state/document
import ./sprite { Sprite }

pub table Axis | title: Str {
  pose         | "Poses"
  costume      | "Costumes"
}

fn Axis.names(self, open: Project) -> List<Text> {
  match self {
    :pose => open.rig.poses
    :costume => open.costumes.map(costume => copy costume.name)
  }
}

fn Axis.with_position(self, variant: Variant, position: Size) -> Variant {
  match self {
    :pose => Variant { ..variant, pose: position }
    :costume => Variant { ..variant, costume: position }
  }
}

pub view VariantStrip(axis: Axis) {
  <section class="strip strip-{axis.name}" aria-label={axis.title}>
    <header><h2>{axis.title}</h2></header>
    <div class="choices">
      for position, name in axis.names(document.current) key position {
        <Choice name={name} variant={axis.with_position(bench.variant, position)}/>
      }
    </div>
  </section>
}

view Choice(name: Str, variant: Variant) {
  live pixels = compose(document.current, variant).visible.values()

  <button
    class="plain choice"
    aria-pressed={variant == bench.variant}
    on.click={bench.show(variant)}
  >
    <Sprite pixels={@pixels} area={bench.bounds.padded(1).squared()} aria-hidden="true"/>
    <span>{name}</span>
  </button>
}
