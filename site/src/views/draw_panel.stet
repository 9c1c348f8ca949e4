// A part's grid, to paint with the pointer or to type as characters.
import browser
import icons { Icon }
import extra/code_view { CodeField }
import ../area { Area }
import ../grid { Grid, Side, max_side }
import ../parts { PartId }
import ../picture { drawing_of }
import ../ramp { Ramp, shade_count }
import ../state/bench
import ../state/document
import ../state/drawing
import ../state/history
import ./draft_surface { DraftSurface }
import ./sprite { Backdrop, Pixels }
import ./typing_undo { typing_undo }

pub view DrawPanel(id: PartId, cells: Grid) {
  live grid_area = Area.for_grid(cells)

  // This counts from the newest grid, which another tab may have brought to a limit.
  fn resize(wider: Int, taller: Int) {
    drawing.change_art(id, art => {
      width = Side.of(art.grid.width() + wider) else return
      height = Side.of(art.grid.height() + taller) else return
      art.grid = art.grid.resized(width, height)
    })
  }

  <DraftSurface
    id="drawing"
    class="drawing-board"
    area={@grid_area}
    aria-label="The part's drawing"
    on.press={drawing.begin_stroke(id, value)}
    on.step={drawing.draw_line(id, value.from, value.to)}
  >
    <Backdrop id="drawing-checks" area={@grid_area}/>
    <Pixels pixels={drawing_of(document.current, id, bench.variant.costume)}/>
    <path class="ruling" d={ruling(@grid_area)}/>
  </DraftSurface>
  <Inks shades={document.current.ramp_of(id, bench.variant.costume)}/>
  <div class="size">
    <SideStepper name="Width" side={cells.width()} on.resize={resize(value, 0)}/>
    <SideStepper name="Height" side={cells.height()} on.resize={resize(0, value)}/>
  </div>
  <Characters id={id} cells={cells}/>
}

fn ruling(grid_area: Area) -> Text {
  columns = List.filled_by(grid_area.width, x => "M{x} 0v{grid_area.height}")
  rows = List.filled_by(grid_area.height, y => "M0 {y}h{grid_area.width}")
  (columns + rows).join("")
}

view Inks(shades: Ramp) {
  <div class="inks" role="group" aria-label="Ink">
    for shade in 1..=shade_count {
      <button
        class="plain"
        aria-label="Shade {shade}"
        aria-pressed={drawing.ink == shade}
        style.background-color="{shades.color(shade)}"
        on.click={drawing.pick_ink(shade)}
      >
        <span>"{shade}"</span>
      </button>
    }
    <button
      class="plain"
      aria-label="Eraser"
      data-tip="Eraser"
      aria-pressed={drawing.ink is none}
      on.click={drawing.pick_ink(none)}
    >
      <Icon name={icons.eraser}/>
    </button>
  </div>
}

view SideStepper(name: Str, side: Side, on.resize: Int) {
  <div class="stepper" role="group" aria-label={name}>
    <span class="muted">{name}</span>
    <button
      class="ghost icon small"
      aria-label="Less {name.lower_ascii()}"
      disabled={side == 1}
      on.click={on.resize(-1)}
    >
      <Icon name={icons.minus}/>
    </button>
    <output class="number">"{side}"</output>
    <button
      class="ghost icon small"
      aria-label="More {name.lower_ascii()}"
      disabled={side == max_side}
      on.click={on.resize(1)}
    >
      <Icon name={icons.plus}/>
    </button>
  </div>
}

view Characters(id: PartId, cells: Grid) {
  live mistake = copy drawing.waiting.get(id)
  var typed: Text = @mistake?.text else cells.text()
  live typing = typing_undo(on.retype: retype(value))

  // Text that already means this grid is left as it was typed, so the caret doesn't jump.
  task follow_drawing {
    run while @mistake is none
    restart on cells

    is_up_to_date = (Grid.parse(@typed) == cells) catch _ { false }
    if not is_up_to_date { @typed = cells.text() }
  }

  fn retype(text: Str) {
    @typed = text
    drawing.type_grid(id, text)
  }

  fn discard() {
    Window.focus("characters")
    drawing.discard_mistake(id)
  }

  <CodeField
    id="characters"
    value={edit @typed}
    class="characters"
    aria-label="Grid of characters"
    aria-invalid={@mistake is not none}
    on.mount={
      stop_indenting(element)
      @typing.watch(element)
    }
    on.keydown={@typing.press(event)}
    on.focus={history.end_burst()}
    on.input={drawing.type_grid(id, value)}
  />
  if @mistake is some(mistake) {
    <div class="mistake">
      <p class="hint danger" role="alert">{mistake.message}</p>
      <button class="small" on.click={discard()}>"Discard this text"</button>
    </div>
  } else {
    <p class="hint">"Type or paste here too. 1 is darkest, 5 is lightest, and a dot is empty."</p>
  }
}

// The field is made for code, and indents on Enter and on Tab unless it's kept from hearing them.
fn stop_indenting(field: HTMLElement) {
  field.on_keydown(
    key => if key.key is "Enter" | "Tab" { key.stop_immediate_propagation() },
    capture: true,
  )
}
