// Changes one part's art, which every pose and costume shares.
import ../geometry { Point }
import ../grid { Grid }
import ../parts { Art, PartId }
import ../ramp { Shade }
import ./document

// With no shade, the pen erases.
pub var ink: Shade? = 5

pub fn pick_ink(shade: Shade?) { @ink = shade }

pub fn change_art(id: PartId, make_change: fn(edit Art)) -> ignorable Bool {
  document.change(it => it.rig.change_art(id, make_change))
}

pub fn type_grid(id: PartId, typed: Grid) {
  document.change_in_burst(it => it.rig.change_art(id, art => art.grid = typed))
}

// Adds a line to the stroke that's being drafted.
pub fn draw_line(id: PartId, from: Point, to: Point) {
  document.change_draft(
    it => it.rig.change_art(id, art => art.grid = art.grid.with_line(from, to, @ink))
  )
}
