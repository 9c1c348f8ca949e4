// Changes one part's art, which every pose and costume shares.
import browser
import ../geometry { Point }
import ../grid { Grid }
import ../parts { Art, PartId }
import ../ramp { Shade }
import ../subject { Identity }
import ./document
import ./draft
import ./stored

// With no shade, the pen erases.
pub var ink: Shade? = 5

pub fn pick_ink(shade: Shade?) { @ink = shade }

// Typed text that isn't a grid. It waits for as long as the drawing that it was typed over is the
// saved one, so a stroke that's called off doesn't end it.
pub type Mistake { pub readonly text: Text, pub readonly message: Text, typed_over: Identity }

var mistakes = Map<PartId, Mistake>()

pub live waiting = @mistakes.filter((_, mistake) => stored.still_has(mistake.typed_over))

// Otherwise Undo would bring a mistake back, with the drawing that it was typed over.
task forget_ended_mistakes {
  restart on @waiting.keys()

  @mistakes = @waiting
}

task guard_mistakes {
  window.on_beforeunload(leaving => if not @waiting.is_empty() { leaving.prevent_default() })
  await until false
}

pub fn discard_mistake(id: PartId) { @mistakes.retain((other, _) => other != id) }

pub fn change_art(id: PartId, make_change: fn(edit Art)) -> ignorable Bool {
  document.change([:part(id)], it => it.rig.change_art(id, make_change))
}

pub fn type_grid(id: PartId, text: Str) {
  // Text that was typed over an older drawing would take back what another tab drew.
  if not document.catch_up([:drawing(id)]) { return }
  typed = Grid.parse(text) catch error {
    typed_over = stored.identify(:drawing(id))
    @mistakes[id] = Mistake { text, message: error.message(), typed_over }
    return
  }

  discard_mistake(id)
  document.change(
    [:drawing(id)],
    it => it.rig.change_art(id, art => art.grid = typed),
    kind: :burst,
  )
}

pub fn begin_stroke(id: PartId, at: Point) {
  if document.begin_draft([:part(id)]) { draw_line(id, at, at) }
}

// Adds a line to the stroke that's being drafted.
pub fn draw_line(id: PartId, from: Point, to: Point) {
  draft.change(it => it.rig.change_art(id, art => art.grid = art.grid.with_line(from, to, @ink)))
}
