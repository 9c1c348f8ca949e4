// What taking parts in would do, before it's confirmed.
import ../area { Area }
import ../intake { Intake }
import ../picture { compose }
import ../project { Project }
import ../state/bench
import ../state/document
import ./sprite { Sprite }

// A result that's refused isn't drawn, since it may be too deep to draw.
pub view Preview(file: Project, taken: Intake, is_refused: Bool) {
  <section class="preview" aria-label="What would change">
    if not is_refused {
      <Variant project={taken.project}/>
      <Arrivals taken={taken}/>
      <Names id="new-ramps" title="Ramps to be added" names={taken.new_ramps(document.current)}/>
      <Names
        id="differing-ramps"
        title="Ramps whose shades differ (yours are kept)"
        names={taken.differing_ramps(file)}
      />
      <Names id="other-poses" title="Poses that don't come" names={taken.not_coming(:pose, file)}/>
      <Names
        id="other-costumes"
        title="Costumes that don't come"
        names={taken.not_coming(:costume, file)}
      />
    }
  </section>
}

view Variant(project: Project) {
  live seen = compose(project, bench.variant).visible
  live title = "{project.variant_name(bench.variant)}, as it would be"

  <h2>{@title}</h2>
  <Sprite
    id="preview"
    class="whole"
    pixels={@seen.values()}
    area={Area.around(@seen.keys()).padded(1).squared(least: 24)}
    role="img"
    aria-label={@title}
  />
}

view Arrivals(taken: Intake) {
  live arrivals = taken.arrivals()

  if not @arrivals.is_empty() {
    <h2>"Parts to be added"</h2>
    <ul id="arrivals" class="names">
      for arrival in @arrivals {
        <li>
          {arrival.name}
          if not arrival.is_worn { <span class="fault">" (worn in no costume)"</span> }
        </li>
      }
    </ul>
  }
}

view Names(id: Literal, title: Str, names: [Text]) {
  if not names.is_empty() {
    <h2>{title}</h2>
    <ul id={id} class="names">
      for name in names { <li>{name}</li> }
    </ul>
  }
}
