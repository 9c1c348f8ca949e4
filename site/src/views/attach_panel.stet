// Where a part hangs, and the named points that other parts can hang from.
import icons { Icon }
import ../area { Area }
import ../fields { Field }
import ../geometry { Point }
import ../names
import ../parts { Anchor, AnchorId, Art, Joint, Part, PartId }
import ../picture { drawing_of }
import ../state/bench
import ../state/document
import ../state/draft
import ../state/drawing { change_art }
import ../state/nesting
import ./buttons { IconButton }
import ./draft_surface { DraftSurface }
import ./joint_select { JointSelect }
import ./text_field { TextField }
import ./sprite { Backdrop, Pixels }

pub view AttachPanel(id: PartId, part: Part) {
  var holds_position = true

  <label>
    "Hangs from"
    <JointSelect
      joints={document.current.rig.joints_for(id)}
      chosen={part.joint}
      on.pick={nesting.pick_joint(id, value, @holds_position)}
    />
  </label>
  <label>
    <input type="checkbox" checked={edit @holds_position}/>"Hold its position when this changes"
  </label>
  <p id="stance" class="hint">
    "In {document.current.rig.poses[bench.variant.pose]}: {part.stance_in(bench.variant.pose).summary()}."
  </p>
  <h2>"Its own points"</h2>
  <Points id={id} art={part.art}/>
}

view Points(id: PartId, art: Art) {
  // The point that a click places. With none, it's the pivot.
  var wanted: AnchorId? = art.anchors.keys().first()
  live placing: AnchorId? = if art.has_anchor(@wanted) { @wanted } else { none }

  fn add() {
    var added: AnchorId? = none
    is_made = change_art(id, it => {
      added = it.add_anchor(Anchor { name: names.unused("point", it.taken_names()), at: it.pivot })
    })

    if is_made { @wanted = added }
  }

  <PointBoard id={id} art={art} placing={@placing} on.choose={@wanted = value}/>
  <p class="hint">"Drag a point, or click to place the chosen one."</p>
  <ul class="points">
    for anchor in art.points() key anchor {
      <PointRow
        id={id}
        art={art}
        anchor={anchor}
        is_chosen={anchor == @placing}
        on.choose={@wanted = anchor}
      />
    }
  </ul>
  <button on.click={add()}><Icon name={icons.plus}/>"Add a point"</button>
}

view PointBoard(id: PartId, art: Art, placing: AnchorId?, on.choose: AnchorId?) {
  live grid_area = Area.for_grid(art.grid)
  live settled_art = document.settled.rig.parts[id].art

  // A point is left outside when its grid shrinks, and has to stay in view.
  live shown = Area.for_art(@settled_art)

  // A press where another point was showing picks that one up.
  fn grab(at: Point) {
    here = @settled_art.points().filter(anchor => @settled_art.cell_of(anchor) == at)
    anchor = if here.is_empty() or here.has(placing) { placing } else { here[0] }
    if not document.begin_draft([:joint(Joint { parent: id, anchor })]) { return }
    if anchor == placing { place(at) } else { on.choose(anchor) }
  }

  fn place(at: Point) {
    draft.change(it => it.rig.change_art(id, edited => edited.place(placing, @shown.clamp(at))))
  }

  <DraftSurface
    id="points"
    class="drawing-board board"
    area={@shown}
    aria-label="The part's points"
    on.press={grab(value)}
    on.step={place(value.to)}
  >
    <Backdrop id="point-checks" area={@grid_area}/>
    <Pixels pixels={drawing_of(document.current, id, bench.variant.costume)}/>
    for anchor in art.points() key anchor {
      at = art.cell_of(anchor)
      <circle
        cx={F64(at.x) + 0.5}
        cy={F64(at.y) + 0.5}
        r={if anchor == placing { 0.45 } else { 0.25 }}
        class.pivot={anchor is none}
      />
    }
  </DraftSurface>
}

view PointRow(id: PartId, art: Art, anchor: AnchorId?, is_chosen: Bool, on.choose) {
  live name = art.name_of(anchor)
  live at = art.cell_of(anchor)

  <li>
    <input
      type="radio"
      name="placing"
      aria-label="Place {@name}"
      checked={is_chosen}
      on.change={on.choose()}
    />
    if anchor is some(named) {
      <TextField field={:point_name(id, named)} text={@name} aria-label="Name of {@name}"/>
    } else {
      <span>"pivot " <small>"(where it's held)"</small></span>
    }
    <Coordinate field={:column(id, anchor)} label="Column of {@name}" cell={@at.x}/>
    <Coordinate field={:row(id, anchor)} label="Row of {@name}" cell={@at.y}/>
    if anchor is some(named) {
      <IconButton
        icon={icons.x}
        label="Remove {@name}"
        on.click={nesting.remove_anchor(id, named)}
      />
    }
  </li>
}

view Coordinate(field: Field, label: Str, cell: Int) {
  <TextField field={field} text="{cell}" aria-label={label} inputmode="numeric" class="coordinate"/>
}
