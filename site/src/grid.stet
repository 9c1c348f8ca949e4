// A part's drawing, as a small grid of characters. "1" to "5" are shades, and "." is empty.
import json { Json }
import ./geometry { Point }
import ./ramp { Shade }

pub const max_side = 32

pub type Side = Int where 1 <= it <= max_side, "Use a size from 1 to 32."

pub type Grid { rows: List<Text> }
  where 1 <= rows.size <= max_side and rows.all(row => is_row(row) and row.size == rows[0].size)

pub Grid is Json

pub data Dot { at: Point, shade: Shade }

// Lines are counted from 1.
pub type GridError = empty | too_large | bad_character(line: Size, character: Char)

fn is_cell(character: Char) -> Bool { character is '.' | '1'..='5' }

fn is_row(row: Str) -> Bool {
  1 <= row.size <= max_side and row.bytes.all(byte => is_cell(Char(byte)))
}

// Reads typed or pasted text. A space is an empty cell too, and short lines are filled out.
pub fn Grid.parse(text: Str) -> Grid {
  var lines = text.lines().map(line => line.trim_end().replace(" ", "."))
  for index, line in lines {
    for character in line.chars {
      if not is_cell(character) { fail GridError.bad_character(index + 1, character) }
    }
  }

  // An empty row at the top counts, or the rest would shift against the pivot and the points.
  last = lines.find_last_where(line => not line.is_empty()) else fail GridError.empty
  width = lines.map(line => line.size).max() else 0
  if width > max_side or last >= max_side { fail GridError.too_large }

  Grid { rows: lines[..last + 1].map(line => line.pad_end(width, fill: '.')) }
}

pub fn Grid.text(self) -> Text { @rows.join("\n") }
pub fn Grid.width(self) -> Side { @rows[0].size }
pub fn Grid.height(self) -> Side { @rows.size }
pub fn Grid.has(self, at: Point) -> Bool { 0 <= at.x < @width() and 0 <= at.y < @height() }

// The shade that a cell's character stands for.
pub spec fn shade_in(grid: Grid, x: Int, y: Int) -> Shade? {
  if y < 0 or y >= grid.rows.size or x < 0 or x >= grid.rows[y].size { return none }
  match grid.rows[y][x] {
    '1' => 1
    '2' => 2
    '3' => 3
    '4' => 4
    '5' => 5
    else => none
  }
}

// This is none for an empty cell, and anywhere outside the grid.
pub fn Grid.shade_at(self, at: Point) -> Shade? {
  claim result == shade_in(self, at.x, at.y)

  if @has(at) { Shade.of(Int(@rows[at.y][at.x]) - Int('0')) } else { none }
}

// The cells that are drawn in.
pub fn Grid.dots(self) -> List<Dot> {
  claim every dot in result { shade_in(self, dot.at.x, dot.at.y) == dot.shade }
  claim every at: Point {
    shade_in(self, at.x, at.y) is none or any dot in result { dot.at == at }
  }

  var dots = List<Dot>()
  for y in 0..@height() {
    for x in 0..@width() {
      invariant every at: Point {
        at.y > y
          or (at.y == y and at.x >= x)
          or shade_in(self, at.x, at.y) is none
          or any dot in dots { dot.at == at }
      }

      if @shade_at(Point(x, y)) is some(shade) { dots.push(Dot { at: Point(x, y), shade }) }
    }
  }

  dots
}

fn Grid.filled_by(width: Side, height: Side, shade_at: fn(Point) -> Shade?) -> Grid {
  var rows: List<Text> = List.filled(height, "")
  for y, edit row in rows {
    for x in 0..width {
      row.add(shade_at(Point(x, y)).map(shade => "{shade}") else ".")
    }
  }

  Grid { rows }
}

// Adds or cuts cells on the right and at the bottom, so that the rest stay where they are.
pub fn Grid.resized(self, width: Side, height: Side) -> Grid {
  Grid.filled_by(width, height, at => @shade_at(at))
}

// Draws a straight line, or erases one if `ink` is none. What falls outside the grid is dropped.
pub fn Grid.with_line(self, from: Point, to: Point, ink: Shade?) -> Grid {
  cells = line(from, to)
  Grid.filled_by(@width(), @height(), at => if cells.has(at) { ink } else { @shade_at(at) })
}

fn line(from: Point, to: Point) -> List<Point> {
  span = to.minus(from)
  steps = max(max(span.x.abs(), span.y.abs()), 1)
  List.filled_by(steps + 1, step => {
    from.plus(Point(nearest(span.x * step, steps), nearest(span.y * step, steps)))
  })
}

fn nearest(numerator: Int, denominator: Int) -> Int {
  (2 * numerator + denominator).floor_div(2 * denominator)
}

pub fn GridError.message(self) -> Text {
  match self {
    :empty => "A grid needs at least one cell."
    :too_large => "A grid can be at most {max_side} cells each way."
    :bad_character(line, character) =>
      "Line {line} has “{character}”. Use 1 to 5 for shades, and a dot for an empty cell."
  }
}
