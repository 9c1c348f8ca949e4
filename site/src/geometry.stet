// Positions and orientations. Every coordinate is a whole number and nothing here divides, so a
// part can only land on whole pixels.
import json { Json }
import ./exact { exactly, moved, nested, upright }

// A pixel. x grows to the right, and y grows downward.
pub data Point is Json { x: Int = 0, y: Int = 0 }

pub fn Point.new(x: Int, y: Int) -> Point { Point { x, y } }
pub fn Point.plus(self, other: Point) -> Point { Point(@x + other.x, @y + other.y) }
pub fn Point.minus(self, other: Point) -> Point { Point(@x - other.x, @y - other.y) }

// One of the eight ways to lay a drawing on the grid. The axes are swapped before they're flipped.
pub data Orientation is Json { swaps: Bool = false, flips_x: Bool = false, flips_y: Bool = false }

pub fn Orientation.apply(self, point: Point) -> Point {
  (x, y) = if @swaps { (point.y, point.x) } else { (point.x, point.y) }
  Point(if @flips_x { -x } else { x }, if @flips_y { -y } else { y })
}

// The orientation that applies `inner` first, and then this one.
fn Orientation.nest(self, inner: Orientation) -> Orientation {
  Orientation {
    swaps: @swaps != inner.swaps,
    flips_x: @flips_x != (if @swaps { inner.flips_y } else { inner.flips_x }),
    flips_y: @flips_y != (if @swaps { inner.flips_x } else { inner.flips_y }),
  }
}

fn Orientation.inverse(self) -> Orientation {
  if @swaps {
    Orientation { swaps: true, flips_x: @flips_y, flips_y: @flips_x }
  } else {
    self
  }
}

// Where something stands and which way it faces.
pub data Frame is Json { origin: Point = Point {}, orientation: Orientation = Orientation {} }

// Where a point that's measured in this frame lands.
pub fn Frame.place(self, point: Point) -> Point { @origin.plus(@orientation.apply(point)) }

// Where a frame that's measured in this one lands. This is how a child inherits from its parent.
pub fn Frame.nest(self, inner: Frame) -> Frame {
  claim exactly(result) == nested(exactly(self), exactly(inner))

  Frame { origin: @place(inner.origin), orientation: @orientation.nest(inner.orientation) }
}

// Measures `target` in this frame, which is the reverse of `nest`.
pub fn Frame.measure(self, target: Frame) -> Frame {
  claim nested(exactly(self), exactly(result)) == exactly(target)

  back = @orientation.inverse()
  Frame {
    origin: back.apply(target.origin.minus(@origin)),
    orientation: back.nest(target.orientation),
  }
}

pub type Direction = left_to_right | top_to_bottom

// A point's column or row, whichever a flip in this direction changes.
pub fn Direction.line_of(self, point: Point) -> Int {
  match self {
    :left_to_right => point.x
    :top_to_bottom => point.y
  }
}

// A flip that makes two of the stage's columns, or two of its rows, change places.
pub data Mirror { direction: Direction, first: Int, last: Int }

pub fn Mirror.frame(self) -> Frame {
  match @direction {
    :left_to_right => Frame {
      origin: Point(@first + @last, 0),
      orientation: Orientation { flips_x: true },
    }
    :top_to_bottom => Frame {
      origin: Point(0, @first + @last),
      orientation: Orientation { flips_y: true },
    }
  }
}

// Whether a mirror takes each of two places to the other.
pub spec fn are_opposite(mirror: Mirror, a: Point, b: Point) -> Bool {
  match mirror.direction {
    :left_to_right => a.x - mirror.first == mirror.last - b.x and a.y == b.y
    :top_to_bottom => a.y - mirror.first == mirror.last - b.y and a.x == b.x
  }
}

// Something that an artist does to a part, as it looks on the screen.
pub type Motion = shift(by: Point) | flip_x | flip_y | turn | reflect(mirror: Mirror)

// Where the motion takes a frame. A flip or a clockwise turn leaves the pixel at `center` in place.
// A reflection goes by its mirror alone.
pub fn Motion.apply(self, frame: Frame, center: Point) -> Frame {
  claim exactly(result) == moved(self, exactly(frame), upright(center.x, center.y))

  orientation = match self {
    :shift(step) => return Frame { ..frame, origin: frame.origin.plus(step) }
    :reflect(mirror) => return mirror.frame().nest(frame)
    :flip_x => Orientation { flips_x: true }
    :flip_y => Orientation { flips_y: true }
    :turn => Orientation { swaps: true, flips_x: true }
  }

  Frame { origin: center, orientation }.nest(Frame { ..frame, origin: frame.origin.minus(center) })
}

// What each motion does to each pixel of a drawing, however that was lying before.
pub proof fn motions_move_pixels(motion: Motion, frame: Frame, center: Point, pixel: Point) {
  spec from = frame.place(pixel)
  spec to = motion.apply(frame, center).place(pixel)
  claim match motion {
    :shift(step) => to.x == from.x + step.x and to.y == from.y + step.y
    :flip_x => to.x == 2 * center.x - from.x and to.y == from.y
    :flip_y => to.x == from.x and to.y == 2 * center.y - from.y
    :turn => to.x - center.x == center.y - from.y and to.y - center.y == from.x - center.x
    :reflect(mirror) => are_opposite(mirror, from, to)
  }
}

pub proof fn nesting_places_twice(outer: Frame, inner: Frame, pixel: Point) {
  claim outer.nest(inner).place(pixel) == outer.place(inner.place(pixel))
}

// No flip or turn loses a pixel by landing it on another.
pub proof fn pixels_stay_apart(frame: Frame, a: Point, b: Point) {
  claim (frame.place(a) == frame.place(b)) == (a == b)
}
