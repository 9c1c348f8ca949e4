// The large picture of the variant that's on the workbench, where parts are picked and posed.
import icons
import ../geometry { Point }
import ../parts { PartId }
import ../picture { pixels_of }
import ../state/bench
import ../state/commands
import ../state/document
import ../state/draft
import ../state/posing
import ./buttons { CommandButton, IconButton }
import ./draft_surface { DraftSurface, Step }
import ./sprite { Backdrop, Pixels, outline }

pub view Stage() {
  var shows_marks = true

  <section class="stage" aria-label="Stage" on.keydown={commands.press(event, commands.on_stage)}>
    <div class="tools">
      <CommandButton icon={icons.flip_vertical_2} command={:flip_x}/>
      <CommandButton icon={icons.flip_horizontal_2} command={:flip_y}/>
      <CommandButton icon={icons.flip_horizontal} command={:flip_x_in_place}/>
      <CommandButton icon={icons.flip_vertical} command={:flip_y_in_place}/>
      <CommandButton icon={icons.rotate_cw} command={:turn}/>
      <CommandButton icon={icons.send_to_back} command={:behind} is_on={posing.is_behind}/>
      <CommandButton icon={icons.magnet} command={:snap}/>
      <label data-tip="Make each move, flip and turn in all the poses at once">
        <input
          type="checkbox"
          role="switch"
          checked={posing.is_for_every_pose}
          on.change={posing.set_for_every_pose(checked)}
        />
        "In every pose"
      </label>
      <IconButton
        icon={icons.square_dashed}
        label="Show outlines"
        aria-pressed={@shows_marks}
        on.click={@shows_marks = not @shows_marks}
      />
    </div>
    <div class="floor"><Floor shows_marks={@shows_marks}/></div>
    <p id="advice" class="muted">{advice()}</p>
  </section>
}

fn advice() -> Text {
  id = bench.selected else return "There's nothing here yet. Begin with New part."
  if not document.settled.is_worn(id, bench.variant.costume) {
    "The selected part is left off here. See Dress."
  } else if bench.hidden.has(id) {
    "Drag the hidden part's outline to pull it out."
  } else {
    "Drag a part to pose it. Its branch comes along."
  }
}

view Floor(shows_marks: Bool) {
  var held: PartId? = none
  live frame = bench.bounds.padded(1).squared(least: 24)

  fn grab(at: Point) {
    @held = part_to_grab(at)
    is_begun = document.begin_draft(@held.map(id => posing.subjects(id)) else [])
    if is_begun and @held is not none { bench.select(@held) }
  }

  fn drag(step: Step) {
    id = @held else return
    draft.change(it => it.rig.move(id, :shift(step.to.minus(step.from)), posing.scope))
  }

  <DraftSurface
    id="stage"
    class="picture"
    area={@frame}
    stops_at_edge
    tabindex="0"
    aria-label={document.current.variant_name(bench.variant)}
    on.press={grab(value)}
    on.step={drag(value)}
  >
    <Backdrop id="stage-checks" area={@frame.padded(@frame.width * 4)}/>
    <Pixels pixels={bench.composed.visible.values()}/>
    if shows_marks { <Marks/> }
  </DraftSurface>
}

// This comes before the draft, whose start may save a number or catch up, and so move the parts.
// A selected part that's completely hidden is picked through its cover, so it can be pulled out.
fn part_to_grab(at: Point) -> PartId? {
  if bench.selected is some(id) and bench.hidden.has(id) {
    if bench.composed.painted.any(pixel => pixel.part == id and pixel.at == at) { return id }
  }

  bench.composed.visible.get(at)?.part
}

fn places_of(id: PartId) -> Set<Point> {
  Set.of(pixels_of(document.current, id, bench.variant).map(pixel => pixel.at))
}

view Marks() {
  <g class="marks">
    for id in bench.hidden { <path class="hidden-part" d={outline(places_of(id))}/> }
    for seam in bench.seams { <path class="seam" d={outline(seam.places)}/> }
    if bench.selected is some(id) {
      pivot = document.current.rig.frame(id, bench.variant.pose).origin
      <path class="selection" d={outline(places_of(id))}/>
      <circle class="pivot" cx={F64(pivot.x) + 0.5} cy={F64(pivot.y) + 0.5} r="0.35"/>
    }
  </g>
}
