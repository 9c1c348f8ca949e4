// Why no cell of the sheet spills into another.
part of sheet

proof fn spots_differ(sheet: Sheet, n: Size, at: Point, other: Size, there: Point, x: Int, y: Int) {
  require n < sheet.cells.size and holds(sheet.window, at)
  require other < sheet.cells.size and holds(sheet.window, there)
  require is_spot(x, y, sheet.window, sheet.cells[n].variant, at)
  require is_spot(x, y, sheet.window, sheet.cells[other].variant, there)
  claim n == other and at == there

  // Dividing a spot by the window's size gives back its column and its row.
  spec window = sheet.window
  index_splits(sheet.cells[n].variant.pose, at.x - window.left, window.width)
  index_splits(sheet.cells[other].variant.pose, there.x - window.left, window.width)
  index_splits(sheet.cells[n].variant.costume, at.y - window.top, window.height)
  index_splits(sheet.cells[other].variant.costume, there.y - window.top, window.height)
}

proof fn no_other_cell_reaches(sheet: Sheet, pixels: [Pixel], n: Size, at: Point, x: Int, y: Int) {
  require n < sheet.cells.size and holds(sheet.window, at)
  require is_spot(x, y, sheet.window, sheet.cells[n].variant, at)
  require every _, pixel in sheet.cells[n].picture.visible {
    any laid in pixels {
      is_laid_out(laid, sheet.window, sheet.cells[n].variant, pixel)
    }
  }

  require every laid in pixels {
    any cell in sheet.cells {
      any _, pixel in cell.picture.visible { is_laid_out(laid, sheet.window, cell.variant, pixel) }
    }
  }

  claim rgba_at(pixels, x, y) == rgba_seen(sheet.cells[n].picture, at)

  spec visible = sheet.cells[n].picture.visible
  prove every laid in pixels {
    if laid.at.x == x and laid.at.y == y { visible.get(at)?.color == laid.color }
  } by {
    // Whichever cell laid a pixel on this spot is this cell.
    prove every other, cell in sheet.cells {
      every there, pixel in cell.picture.visible {
        if is_laid_out(laid, sheet.window, cell.variant, pixel) {
          visible.get(at)?.color == laid.color
        }
      }
    } by {
      spots_differ(sheet, n, at, other, there, x, y)
    }
  }
}
