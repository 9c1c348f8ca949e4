// Every variant, laid out as a sprite sheet with a column for each pose and a row for each costume.
import ./area { Area }
import ./geometry { Point }
import ./picture { Picture, Pixel, compose }
import ./project { Project, Variant }

pub data Cell { variant: Variant, picture: Picture }

// Each cell shows the same `window` of the stage, so that the poses line up as frames.
pub data Sheet { cells: List<Cell>, window: Area, columns: Int, rows: Int }

pub fn Sheet.new(project: Project) -> Sheet {
  (columns, rows) = (project.rig.poses.size, project.costumes.size)
  var cells = List<Cell>()
  for costume in 0..rows {
    for pose in 0..columns {
      variant = Variant { pose, costume }
      cells.push(Cell { variant, picture: compose(project, variant) })
    }
  }

  window = Area.around(cells.flat_map(cell => cell.picture.visible.keys())).padded(1)
  Sheet { cells, window, columns, rows }
}

pub fn Sheet.area(self) -> Area {
  Area { left: 0, top: 0, width: @columns * @window.width, height: @rows * @window.height }
}

// The visible pixels of every cell, at their places on the sheet.
pub fn Sheet.pixels(self) -> List<Pixel> {
  @cells.flat_map(cell => {
    corner = Point(cell.variant.pose * @window.width, cell.variant.costume * @window.height)
    offset = corner.minus(Point(@window.left, @window.top))
    cell.picture.visible.map((at, pixel) => Pixel { ..pixel, at: at.plus(offset) })
  })
}

pub fn Cell.artists(self, project: Project) -> Text {
  names = @picture.credits(project.rig).map(credit => copy credit.artist)
  if names.is_empty() { "Nobody" } else { names.join(", ") }
}

pub fn Cell.credit_line(self, project: Project) -> Text {
  "{project.variant_name(@variant)}: {@artists(project)}"
}
