import test_tabs { css, open_tab, wait }
import ../page_helpers { on_stage, open_small, open_with, read_svg }

with test_tabs

test "the sheet has a column for each pose and a row for each costume" {
  tab = open_small()
  tab.click("All variants")
  expect read_svg(tab, "#sheet")
    == "1,1 "
      + [
        "353.....353.",
        "333124..3331",
        ".....5.....2",
        "..........54",
        "............",
        "............",
        "333.....333.",
        "333abd..333a",
        ".....e.....b",
        "..........ed",
      ].join("/")
  expect tab.texts(css("#sheet-size"))
    == ["2 poses across and 2 costumes down. Each cell is 8 × 6 px."]
}

test "each variant has its own credits, and opens on the workbench" {
  tab = open_small()
  tab.click("All variants")
  expect tab.texts(css(".opener")) == ["Plain, Rest", "Plain, Point", "Party, Rest", "Party, Point"]
  expect tab.texts(css(".artists"))
    == ["Ana, Bia, Caio, Davi", "Ana, Bia, Caio, Davi", "Ana, Bia, Caio", "Ana, Bia, Caio"]

  tab.type("Find an artist or a variant", "party point")
  wait(1s)
  expect read_svg(tab, ".opener") == "-1,0 333./333a/...b/..ed"
  tab.click(css(".opener"))
  expect on_stage(tab) == "-1,0 333./333a/...b/..ed"
}

test "the table lists each variant's faults" {
  tab = open_tab("/")
  tab.click("All variants")
  expect tab.texts(css(".faults"))[3..5]
    == ["Flower is hidden. Belt and Bandolier merge.", "All clear"]
}

test "an empty project has one empty variant" {
  tab = open_with(Project.blank())
  tab.click("All variants")
  expect tab.texts(css(".artists")) == ["Nobody"] and read_svg(tab, "#sheet") == ""
}
