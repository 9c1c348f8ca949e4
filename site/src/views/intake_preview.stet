// What taking parts in would do, before it's confirmed.
import ../area { Area }
import ../intake { Intake, Redrawing }
import ../parts { Art, PartId }
import ../picture { Pixel, compose }
import ../project { Project }
import ../state/bench
import ../state/document
import ./sprite { Sprite }

// A result that's refused isn't drawn, since it may be too deep to draw. Its redrawings stay, since
// unticking one may bring it within the limits.
pub view Preview(
  file: Project,
  taken: Intake,
  unticked: [PartId],
  is_refused: Bool,
  on.toggle: PartId,
) {
  // It takes the focus, so that the keys can scroll through long lists.
  <section class="preview" aria-label="What would change" tabindex="0">
    if not is_refused { <Variant project={taken.project}/> }
    if not taken.redrawings.is_empty() {
      <h2>"Parts to be redrawn"</h2>
      <ul id="redrawings">
        for redrawing in taken.redrawings {
          <RedrawingRow
            redrawing={redrawing}
            outcome={taken.project.rig.parts[redrawing.id].art}
            is_ticked={not unticked.has(redrawing.id)}
            on.toggle={on.toggle(redrawing.id)}
          />
        }
      </ul>
    }
    if not is_refused {
      <Arrivals taken={taken}/>
      <Names id="new-ramps" title="Ramps to be added" names={taken.new_ramps(document.current)}/>
      <Names
        id="differing-ramps"
        title="Ramps whose shades differ (yours are kept)"
        names={taken.differing_ramps(file)}
      />
      <Names id="other-poses" title="Poses that don't come" names={taken.not_coming(:pose, file)}/>
      <Names
        id="other-costumes"
        title="Costumes that don't come"
        names={taken.not_coming(:costume, file)}
      />
    }
  </section>
}

view Variant(project: Project) {
  live seen = compose(project, bench.variant).visible
  live title = "{project.variant_name(bench.variant)}, as it would be"

  <h2>{@title}</h2>
  <Sprite
    id="preview"
    class="whole"
    pixels={@seen.values()}
    area={Area.around(@seen.keys()).padded(1).squared(least: 24)}
    role="img"
    aria-label={@title}
  />
}

view RedrawingRow(redrawing: Redrawing, outcome: Art, is_ticked: Bool, on.toggle) {
  live before = around_pivot(redrawing.id, redrawing.before)
  live after = around_pivot(redrawing.id, redrawing.after)
  live area = Area.around((@before + @after).map(pixel => pixel.at)).padded(1).squared()

  <li class.unticked={not is_ticked}>
    <div>
      <label>
        <input
          type="checkbox"
          aria-label="Redraw {document.current.rig.name_with_parent(redrawing.id)}"
          checked={is_ticked}
          on.change={on.toggle()}
        />
        <strong>{redrawing.before.name}</strong>
      </label>
      <p class="hint">{describe(redrawing, outcome, is_ticked)}</p>
    </div>
    <Version title="Before" artist={redrawing.before.artist} pixels={@before} area={@area}/>
    <Version title="After" artist={redrawing.after.artist} pixels={@after} area={@area}/>
  </li>
}

// Both drawings are in my ramp and have their pivots in one place, as they would on the stage.
fn around_pivot(id: PartId, art: Art) -> List<Pixel> {
  ramp = document.current.ramp_of(id, bench.variant.costume)
  art.grid.dots()
    .map(dot => Pixel { at: dot.at.minus(art.pivot), part: id, color: ramp.color(dot.shade) })
}

fn describe(redrawing: Redrawing, outcome: Art, is_ticked: Bool) -> Text {
  if is_ticked { return "Changes its {redrawing.changes().join(", ")}." }

  gained = outcome.anchors.filter((id, _) => not redrawing.before.anchors.has(id))
  if gained.is_empty() { return "Stays as it is." }
  "Only gains {gained.map((_, point) => copy point.name).join(", ")}."
}

view Version(title: Str, artist: Str, pixels: [Pixel], area: Area) {
  <figure>
    <Sprite pixels={pixels} area={area} width="64" height="64" role="img" aria-label={title}/>
    <figcaption><span class="muted">"{title}:"</span>{artist}</figcaption>
  </figure>
}

view Arrivals(taken: Intake) {
  live arrivals = taken.arrivals()

  if not @arrivals.is_empty() {
    <h2>"Parts to be added"</h2>
    <ul id="arrivals" class="names">
      for arrival in @arrivals {
        <li>
          {arrival.name}
          if not arrival.is_worn { <span class="fault">" (worn in no costume)"</span> }
        </li>
      }
    </ul>
  }
}

view Names(id: Literal, title: Str, names: [Text]) {
  if not names.is_empty() {
    <h2>{title}</h2>
    <ul id={id} class="names">
      for name in names { <li>{name}</li> }
    </ul>
  }
}
