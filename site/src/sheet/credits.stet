// The credits as text, which is how they leave the page.
part of sheet

pub spec fn written_artists(cell: Cell) -> [u8] {
  if cell.artists.is_empty() { return "Nobody".bytes }
  cell.artists.map(artist => artist.bytes).join(", ".bytes)
}

pub spec fn written_line(cell: Cell) -> [u8] {
  "{cell.costume}, {cell.pose}: ".bytes + written_artists(cell)
}

pub fn Cell.artist_list(self) -> Text {
  claim result == written_artists(self)

  if @artists.is_empty() { "Nobody" } else { @artists.join(", ") }
}

pub fn Cell.credit_line(self) -> Text {
  claim result == written_line(self)

  "{@costume}, {@pose}: {@artist_list()}"
}

// A line for each cell, under the title.
pub fn Sheet.credits_text(self, title: Str) -> Text {
  claim result == "{title}\n\n".bytes + @cells.flat_map(cell => written_line(cell) + "\n".bytes)

  var text = "{title}\n\n"
  for cell in @cells { text.add("{cell.credit_line()}\n") }

  text
}
