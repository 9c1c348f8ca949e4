import test_tabs { TestFile, becomes_true }
import ../fixtures { hat }
import ../geometry { Point }
import ../page_helpers { open_small, open_with, png_rows, small_project }

with test_tabs

fn png_size(file: TestFile) -> (u32, u32)? {
  if file.body[1..4] != "PNG" { return none }
  (try file.body.be32(16), try file.body.be32(20))
}

test "the sheet downloads at the chosen scale, and so do its credits" {
  tab = open_small()
  tab.click("All variants")
  for item in ["Credits as text", "PNG at 4×"] {
    tab.click("Download")
    tab.click(item)
  }

  expect becomes_true(10s, () => tab.downloads().size == 2)
  expect tab.downloads()[0].text().lines() == [
    "Test",
    "",
    "Plain, Rest: Ana, Bia, Caio, Davi",
    "Plain, Point: Ana, Bia, Caio, Davi",
    "Party, Rest: Ana, Bia, Caio",
    "Party, Point: Ana, Bia, Caio",
  ]
  expect tab.downloads()[1].name == "Test 4x.png" and png_size(tab.downloads()[1]) == (64, 48)
}

test "one variant downloads, and its credits are copied" {
  tab = open_small()
  tab.click("Party")
  tab.click("Copy these credits")
  expect tab.copied() == "Party, Rest: Ana, Bia, Caio"
  tab.click("Download this variant")
  expect becomes_true(10s, () => tab.downloads().size == 1)
  expect tab.downloads()[0].name == "Test, Party, Rest.png"
  expect png_size(tab.downloads()[0]) == (64, 40)
}

fn enlarged(rows: [Str], scale: Int) -> List<Text> {
  rows.flat_map(
    row => List.filled(scale, row.bytes.map(byte => "{Char(byte)}".repeat(scale)).join(""))
  )
}

test "the sheet's PNG has every variant's pixels, and is transparent elsewhere" {
  tab = open_small()
  tab.click("All variants")
  for scale in [1, 4, 8] {
    tab.click("Download")
    tab.click("PNG at {scale}×")
  }

  rows = [
    "................",
    ".353.....353....",
    ".333124..3331...",
    "......5.....2...",
    "...........54...",
    "................",
    "................",
    ".333.....333....",
    ".333abd..333a...",
    "......e.....b...",
    "...........ed...",
    "................",
  ]
  expect becomes_true(10s, () => tab.downloads().size == 3)
  for index, scale in [1, 4, 8] {
    expect png_rows(tab.downloads()[index].body) == enlarged(rows, scale)
  }
}

test "a variant's PNG and its credits are those of the stage, with its latest change" {
  tab = open_small()
  tab.click("Party")
  tab.click("Point")
  tab.click("Flip left to right")
  tab.click("Download this variant")
  tab.click("Copy these credits")
  expect becomes_true(10s, () => tab.downloads().size == 1)
  expect png_rows(tab.downloads()[0].body)
    == enlarged(["......", "..333.", ".a333.", ".b....", ".de...", "......"], 8)
  expect tab.copied() == "Party, Point: Ana, Bia, Caio"
}

test "a picture that's too large for a canvas is refused, and the next still downloads" {
  var spread = small_project()
  spread.rig.move(hat, :shift(Point(600, 0)), :every_pose)
  tab = open_with(spread)
  tab.click("Download this variant")
  expect tab.is_visible("That picture would be over 4096 px on a side.")
  tab.click("Party")
  tab.click("Download this variant")
  expect becomes_true(10s, () => tab.downloads().size > 0)
  expect tab.downloads().map(file => copy file.name) == ["Test, Party, Rest.png"]
}
