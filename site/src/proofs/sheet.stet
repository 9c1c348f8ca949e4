// Why no cell of the sheet spills into another.
part of sheet

proof fn no_other_cell_reaches(sheet: Sheet, pixels: [Pixel], n: Size, at: Point, x: Int, y: Int) {
  require n < sheet.cells.size and holds(sheet.window, at)
  require is_spot(x, y, sheet.window, sheet.cells[n].variant, at)
  require every _, pixel in sheet.cells[n].picture.visible {
    any laid in pixels {
      is_laid_out(laid, sheet.window, sheet.cells[n].variant, pixel)
    }
  }

  require every laid in pixels {
    any cell in sheet.cells {
      any _, pixel in cell.picture.visible { is_laid_out(laid, sheet.window, cell.variant, pixel) }
    }
  }

  claim rgba_at(pixels, x, y) == rgba_seen(sheet.cells[n].picture, at)

  spec visible = sheet.cells[n].picture.visible
  prove every laid in pixels {
    if laid.at.x == x and laid.at.y == y { visible.get(at)?.color == laid.color }
  } by {
    // Whichever cell laid a pixel on this spot is this cell.
    prove every other, cell in sheet.cells {
      every there, pixel in cell.picture.visible {
        if is_laid_out(laid, sheet.window, cell.variant, pixel) {
          visible.get(at)?.color == laid.color
        }
      }
    }
  }
}
