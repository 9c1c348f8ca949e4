test "a grid's dots are its digits" {
  expect Grid.parse("1.\n.5").dots()
    == [Dot { at: Point(0, 0), shade: 1 }, Dot { at: Point(1, 1), shade: 5 }]
}

test "pasted text is tidied into a rectangle" {
  expect Grid.parse("\r\n 12  \r\n\r\n3\r\n\r\n").text() == "...\n.12\n...\n3.."
}

test "text that isn't a grid is refused, with the reason" {
  expect Grid.parse(" \n") fails GridError.empty
  expect Grid.parse("11\n16") fails GridError.bad_character(2, '6')
  expect Grid.parse("0") fails GridError.bad_character(1, '0')
  expect Grid.parse("1é") fails GridError.bad_character(1, 'é')
}

test "32 cells each way fit, and 33 don't" {
  expect Grid.parse("{"1".repeat(32)}\n".repeat(32)).dots().size == 1024
  expect Grid.parse("1".repeat(33)) fails GridError.too_large
  expect Grid.parse("1\n".repeat(33)) fails GridError.too_large
}

test "empty lines count toward the 32 wherever they are, but for those at the end" {
  (above, below) = (each(0..=32), each(0, 40))
  text = "{"\n".repeat(above)}1{"\n".repeat(below)}"
  if above < 32 {
    expect Grid.parse(text).text() == "{".\n".repeat(above)}1"
  } else {
    expect Grid.parse(text) fails GridError.too_large
  }
}

test "any text is refused, or gives a grid that reads back" (text: Text) {
  grid = Grid.parse(text) catch _ { return }
  expect Grid.parse(grid.text()) == grid
}

test "resizing keeps the cells that still fit" {
  expect Grid.parse("12\n34").resized(3, 1).text() == "12."
}

test "a line has no gaps, and may run off the grid" {
  drawn = Grid.parse("....\n....\n....").with_line(Point(-1, -1), Point(5, 5), 3)
  expect drawn.text() == "3...\n.3..\n..3."
  expect drawn.with_line(Point(1, 1), Point(1, 1), none).text() == "3...\n....\n..3."
  expect Grid.parse("....\n....").with_line(Point(3, 0), Point(0, 1), 2).text() == "..22\n22.."
}

test "a saved grid that's ragged or has other characters isn't read" {
  expect json.try_decode<Grid>(`{"rows":["1.","23"]}`) == Grid.parse("1.\n23")
  expect json.try_decode<Grid>(each(`{"rows":["1","23"]}`, `{"rows":["x"]}`, `{"rows":[]}`)) is none
}

type Row = List<Shade?> where it.size <= 4
type Rows = List<Row> where 1 <= it.size <= 4

test "each digit is where it was typed, whichever way the empty cells are" (rows: Rows) {
  blank = each(".", " ")
  lines = rows.map(row => row.map(cell => cell.map(shade => "{shade}") else blank).join(""))

  // The last digit keeps the text from being blank.
  grid = Grid.parse("{lines.join("\n")}\n1")
  for y, row in rows {
    for x, cell in row { expect grid.shade_at(Point(x, y)) == cell }
  }

  expect grid.shade_at(Point(0, rows.size)) == 1 and grid.height() == rows.size + 1
}
