// Every variant, laid out as a sprite sheet with a column for each pose and a row for each costume.
import json
import ./area { Area, holds }
import ./geometry { Point }
import ./names
import ./picture { Picture, Pixel, are_credited, compose, is_picture_of }
import ./project { Project, Variant }
import ./raster { Raster, fits_a_canvas, has_size_of, rgba_at, rgba_in }

part sheet/credits
part proofs/sheet

// A picture is kept with its credits, so that the two can't come from different projects.
pub type Cell {
  pub readonly variant: Variant,
  pub readonly picture: Picture,
  costume: Text,
  pose: Text,
  artists: List<Text>,
}

pub spec fn is_cell_of(cell: Cell, project: Project) -> Bool {
  is_picture_of(cell.picture, project, cell.variant)
    and are_credited(cell.artists, project, cell.variant)
    and project.costumes.get(cell.variant.costume)?.name == cell.costume
    and project.rig.poses.get(cell.variant.pose) == cell.pose
}

pub fn Cell.new(project: Project, variant: Variant) -> Cell {
  claim result.variant == variant and is_cell_of(result, project)

  picture = compose(project, variant)
  artists = picture.artists(project, variant)
  (costume, pose) = (project.costumes[variant.costume].name, project.rig.poses[variant.pose])
  Cell { variant, picture, costume, pose, artists }
}

// Each cell shows the same `window` of the stage, so that the poses line up as frames.
pub type Sheet {
  pub readonly cells: List<Cell>,
  pub readonly window: Area,
  pub readonly columns: Int,
  pub readonly rows: Int,
}
  claim @columns > 0 and @rows > 0 and @window.width > 0 and @window.height > 0
  claim @cells.size == @columns * @rows
  claim every n, cell in @cells {
    cell.variant.pose == n % @columns and cell.variant.costume == n / @columns
  }
  claim every cell in @cells { cuts_nothing_off(@window, cell.picture) }

pub spec fn cuts_nothing_off(window: Area, picture: Picture) -> Bool {
  every at, _ in picture.visible { holds(window, at) }
}

pub fn Sheet.new(project: Project) -> Sheet {
  claim result.columns == project.rig.poses.size and result.rows == project.costumes.size
  claim every cell in result.cells { is_cell_of(cell, project) }

  (columns, rows) = (project.rig.poses.size, project.costumes.size)
  cells = List.filled_by(columns * rows, n => Cell(project, Variant {
    pose: n % columns,
    costume: n / columns,
  }))

  window = window_for(cells)
  Sheet { cells, window, columns, rows }
}

// Leaves a margin of one pixel.
fn window_for(cells: [Cell]) -> Area {
  claim result.width > 0 and result.height > 0
  claim every cell in cells { cuts_nothing_off(result, cell.picture) }

  Area.around(cells.flat_map(cell => cell.picture.visible.keys())).padded(1)
}

pub fn Sheet.area(self) -> Area {
  claim result.left == 0 and result.width == @columns * @window.width
  claim result.top == 0 and result.height == @rows * @window.height

  Area { left: 0, top: 0, width: @columns * @window.width, height: @rows * @window.height }
}

// Whether (x, y) is where the sheet has the place `at` of a variant's stage.
pub spec fn is_spot(x: Int, y: Int, window: Area, variant: Variant, at: Point) -> Bool {
  x == variant.pose * window.width + at.x - window.left
    and y == variant.costume * window.height + at.y - window.top
}

pub spec fn is_laid_out(laid: Pixel, window: Area, variant: Variant, pixel: Pixel) -> Bool {
  is_spot(laid.at.x, laid.at.y, window, variant, pixel.at) and laid.color == pixel.color
}

// The visible pixels of every cell, at their places on the sheet.
pub fn Sheet.pixels(self) -> List<Pixel> {
  claim every cell in @cells {
    every _, pixel in cell.picture.visible {
      any laid in result { is_laid_out(laid, @window, cell.variant, pixel) }
    }
  }

  claim every laid in result {
    any cell in @cells {
      any _, pixel in cell.picture.visible { is_laid_out(laid, @window, cell.variant, pixel) }
    }
  }

  var pixels = List<Pixel>()
  for cell in @cells { pixels.append(cell.laid_out(@window)) }

  pixels
}

fn Cell.laid_out(self, window: Area) -> List<Pixel> {
  claim every _, pixel in @picture.visible {
    any laid in result { is_laid_out(laid, window, @variant, pixel) }
  }

  claim every laid in result {
    any _, pixel in @picture.visible { is_laid_out(laid, window, @variant, pixel) }
  }

  corner = Point(@variant.pose * window.width, @variant.costume * window.height)
  offset = corner.minus(Point(window.left, window.top))
  @picture.visible.map((at, pixel) => Pixel { ..pixel, at: at.plus(offset) })
}

// What's seen at a place, or else transparency.
pub spec fn rgba_seen(picture: Picture, at: Point) -> Int {
  if picture.visible.get(at) is some(pixel) { Int(pixel.color.rgba) } else { 0 }
}

// The whole sheet for a PNG, or none if that would be too large. The cells tile the image, so the
// claim gives every byte of it.
pub fn Sheet.image(self, scale: Int) -> Raster? {
  require scale > 0
  claim (result is not none) == fits_a_canvas(@area(), scale)
  claim if result is some(image) {
    has_size_of(image, @area(), scale)
      and every cell in @cells { depicts(image, scale, @window, cell.variant, cell.picture) }
  }

  (pixels, area) = (@pixels(), @area())
  image = try Raster.of(pixels, area, scale)
  prove every n, cell in @cells { depicts(image, scale, @window, cell.variant, cell.picture) } by {
    prove every at: Point {
      every y in 0..image.height {
        every x in 0..image.width {
          if holds(@window, at) and is_spot(x / scale, y / scale, @window, cell.variant, at) {
            rgba_in(image, x, y) == rgba_seen(cell.picture, at)
          }
        }
      }
    } by {
      no_other_cell_reaches(self, pixels, n, at, x / scale, y / scale)
    }
  }

  image
}

// Whether each place in the window is a square of its color, in the column and row of `slot`.
pub spec fn depicts(
  image: Raster,
  scale: Int,
  window: Area,
  slot: Variant,
  picture: Picture,
) -> Bool {
  scale > 0 and every at: Point {
    every y in 0..image.height {
      every x in 0..image.width {
        if holds(window, at) and is_spot(x / scale, y / scale, window, slot, at) {
          rgba_in(image, x, y) == rgba_seen(picture, at)
        }
      }
    }
  }
}

// One variant by itself for a PNG, or none if that would be too large.
pub fn Cell.image(self, scale: Int) -> Raster? {
  require scale > 0
  spec window = window_for([self])
  claim (result is not none) == fits_a_canvas(window, scale)
  claim if result is some(image) {
    has_size_of(image, window, scale)
      and cuts_nothing_off(window, @picture)
      and depicts(image, scale, window, Variant { pose: 0, costume: 0 }, @picture)
  }

  pixels = @picture.visible.values()
  prove every at: Point { rgba_at(pixels, at.x, at.y) == rgba_seen(@picture, at) }
  Raster.of(pixels, window_for([self]), scale)
}
