// The credits as text, which is how they leave the page.
part of sheet

// A name that could be taken for two, for none, or for another line is written as a JSON string.
fn quoted_if_unclear(name: Str) -> Text {
  claim if name == "Nobody" or any byte in name.bytes { byte < ' ' or byte is ',' | ':' | '"' } {
    json.spells<Text>(result, name)
  } else {
    result == name
  }

  is_unclear = name == "Nobody" or name.bytes.any(byte => byte < ' ' or byte is ',' | ':' | '"')
  if is_unclear { json.encode<Text>(name) } else { name }
}

pub spec fn written_artists(cell: Cell) -> [u8] {
  if cell.artists.is_empty() { return "Nobody".bytes }
  cell.artists.map(artist => quoted_if_unclear(artist)).join(", ").bytes
}

pub spec fn written_line(cell: Cell) -> [u8] {
  "{quoted_if_unclear(cell.costume)}, {quoted_if_unclear(cell.pose)}: ".bytes
    + written_artists(cell)
}

pub fn Cell.artist_list(self) -> Text {
  claim result == written_artists(self)

  if @artists.is_empty() { return "Nobody" }
  @artists.map(artist => quoted_if_unclear(artist)).join(", ")
}

pub fn Cell.credit_line(self) -> Text {
  claim result == written_line(self)

  "{quoted_if_unclear(@costume)}, {quoted_if_unclear(@pose)}: {@artist_list()}"
}

// A line for each cell, under the title, which takes one line.
pub fn Sheet.credits_text(self, title: Str) -> Text {
  spec heading = "{names.tidy(title) else ""}\n\n"
  claim result == heading.bytes + @cells.flat_map(cell => written_line(cell) + "\n".bytes)

  var text = "{names.tidy(title) else ""}\n\n"
  for cell in @cells { text.add("{cell.credit_line()}\n") }

  text
}
