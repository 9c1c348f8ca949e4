import test_tabs { TestFile, becomes_true }
import ../page_helpers { open_small }

with test_tabs

fn png_size(file: TestFile) -> (u32, u32)? {
  if file.body[1..4] != "PNG" { return none }
  (try file.body.be32(16), try file.body.be32(20))
}

test "the sheet downloads at the chosen scale, and so do its credits" {
  tab = open_small()
  tab.click("All variants")
  for item in ["Credits as text", "PNG at 4×"] {
    tab.click("Download")
    tab.click(item)
  }

  expect becomes_true(10s, () => tab.downloads().size == 2)
  expect tab.downloads()[0].text().lines() == [
    "Test",
    "",
    "Plain, Rest: Ana, Bia, Caio, Davi",
    "Plain, Point: Ana, Bia, Caio, Davi",
    "Party, Rest: Ana, Bia, Caio",
    "Party, Point: Ana, Bia, Caio",
  ]
  expect tab.downloads()[1].name == "Test 4x.png" and png_size(tab.downloads()[1]) == (64, 48)
}

test "one variant downloads, and its credits are copied" {
  tab = open_small()
  tab.click("Party")
  tab.click("Copy these credits")
  expect tab.copied() == "Party, Rest: Ana, Bia, Caio"
  tab.click("Download this variant")
  expect becomes_true(10s, () => tab.downloads().size == 1)
  expect tab.downloads()[0].name == "Test, Party, Rest.png"
  expect png_size(tab.downloads()[0]) == (64, 40)
}
