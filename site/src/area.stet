// Rectangles of pixels, for framing pictures.
import ./geometry { Point }
import ./grid { Grid }
import ./parts { Art }
import ./rig { Rig }

pub data Area { left: Int, top: Int, width: Int, height: Int }

pub spec fn holds(area: Area, at: Point) -> Bool {
  area.left <= at.x < area.left + area.width and area.top <= at.y < area.top + area.height
}

// The smallest area that has all the points. With no points, it's the pixel at the origin.
pub fn Area.around(points: [Point]) -> Area {
  claim result.width > 0 and result.height > 0 and every point in points { holds(result, point) }

  (xs, ys) = (points.map(point => point.x), points.map(point => point.y))
  (left, top) = (xs.min() else 0, ys.min() else 0)
  Area { left, top, width: (xs.max() else 0) - left + 1, height: (ys.max() else 0) - top + 1 }
}

pub fn Area.for_grid(grid: Grid) -> Area {
  Area { left: 0, top: 0, width: grid.width(), height: grid.height() }
}

// Has room for a part's grid, its pivot and its attachment points.
pub fn Area.for_art(art: Art) -> Area {
  last = Point(art.grid.width() - 1, art.grid.height() - 1)
  Area.around(art.points().map(anchor => art.cell_of(anchor)) + [Point {}, last])
}

// Has room for every part in every pose, so that variants line up and nothing is ever cut off.
pub fn Area.for_rig(rig: Rig) -> Area {
  var corners = List<Point>()
  for id, part in rig.parts {
    last = Point(part.art.grid.width() - 1, part.art.grid.height() - 1)
    for pose in 0..rig.poses.size {
      frame = rig.frame(id, pose)
      for cell in [Point {}, last] { corners.push(frame.place(cell.minus(part.art.pivot))) }
    }
  }

  Area.around(corners)
}

pub fn Area.padded(self, margin: Int) -> Area {
  Area {
    left: @left - margin,
    top: @top - margin,
    width: @width + 2 * margin,
    height: @height + 2 * margin,
  }
}

// Widens the shorter side, equally at both ends.
pub fn Area.squared(self, least: Int = 1) -> Area {
  side = max(max(@width, @height), least)
  Area {
    left: @left - (side - @width) / 2,
    top: @top - (side - @height) / 2,
    width: side,
    height: side,
  }
}

pub fn Area.clamp(self, point: Point) -> Point {
  Point(point.x.clamp(@left, @left + @width - 1), point.y.clamp(@top, @top + @height - 1))
}

pub fn Area.view_box(self) -> Text { "{@left} {@top} {@width} {@height}" }

// The pixel under a pointer, where the area is drawn as large as fits in the middle of a box. It's
// outside the area if the pointer is.
pub fn Area.pixel_under(self, pointer: PointerEvent) -> Point {
  scale = min(pointer.width / F64(@width), pointer.height / F64(@height))
  Point(
    @left + pixel_along(pointer.x, pointer.width, @width, scale),
    @top + pixel_along(pointer.y, pointer.height, @height, scale),
  )
}

// Brings a pointer that has left its box back to the nearest edge.
pub fn kept_in_box(pointer: PointerEvent) -> PointerEvent {
  (x, y) = (pointer.x.clamp(0.0, pointer.width), pointer.y.clamp(0.0, pointer.height))
  PointerEvent { ..pointer, x, y }
}

fn pixel_along(position: F64, box: F64, pixels: Int, scale: F64) -> Int {
  from_middle = (position - box / 2.0) / scale

  // Only a box with no size gives no number.
  (from_middle + F64(pixels) / 2.0).floor().to_int() else 0
}
