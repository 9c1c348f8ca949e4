import test_tabs { BrowserTab, css, open_tab, role }
import ../geometry { Point }
import ../page_helpers {
  at_rest, characters, click_all, hold, on_stage, open_small, part_row, paste_over_grid, read_svg,
  saved, saved_text, small_project, store, stroke,
}
import ../project_file
import ../sample/sample
import ../sample_helpers { art_of }

with test_tabs

test "one stroke carries through to other poses and costumes, and is one step" {
  tab = open_small()
  tab.click(part_row("Arm"))
  tab.click("Shade 5")
  stroke(tab, "#drawing", [(0, 0), (1, 0)])
  expect tab.value(characters) == "55" and read_svg(tab, "#drawing") == "0,0 55"
  expect read_svg(tab, ".strip-pose .choice:nth-child(2)") == "-1,0 353./3335/...5/..54"
  expect read_svg(tab, ".strip-costume .choice:nth-child(2)") == "-1,0 333.../333eed/.....e"
  tab.click("Undo")
  expect on_stage(tab) == at_rest and tab.value(characters) == "12"
}

test "erasing all of a part takes its artist out of the credits" {
  tab = open_small()
  tab.click(part_row("Tool"))
  tab.click("Eraser")
  stroke(tab, "#drawing", [(0, 0), (0, 1)])
  expect tab.texts(css("#credits strong")) == ["Ana", "Bia", "Davi"]
}

test "a quick stroke leaves no gap, and Escape takes it back" {
  tab = open_small()
  tab.click("Shade 1")
  hold(tab, "#drawing", [(0, 1), (2, 1)])
  expect tab.value(characters) == "333\n111"
  tab.press("escape")
  tab.pointer_up()
  expect on_stage(tab) == at_rest and tab.is_disabled("Undo")
}

test "selecting another part in the middle of a stroke drops it, and the pen still works" {
  tab = open_small()
  hold(tab, "#drawing", [(0, 1), (2, 1)])
  tab.press_in(css("[role=tree]"), "down")
  tab.press("enter")
  tab.pointer_up()
  expect on_stage(tab) == at_rest
  stroke(tab, "#drawing", [(0, 0)])
  expect tab.value(characters) == "52"
}

test "typed characters redraw the part, and a mistake leaves the last good drawing" {
  tab = open_small()
  tab.click(part_row("Tool"))
  tab.type(characters, "44\n5")
  expect on_stage(tab) == "-1,0 353..../3331244/.....5." and tab.value(characters) == "44\n5"

  tab.type(characters, "2x")
  expect tab.texts(role(:alert))
    == ["Line 1 has “x”. Use 1 to 5 for shades, and a dot for an empty cell."]
  expect on_stage(tab) == "-1,0 353.../333122"
  tab.click(part_row("Hat"))
  expect tab.value(characters) == "5" and tab.texts(role(:alert)) == []
}

test "a grid grows and shrinks at its right and its bottom" {
  tab = open_small()
  tab.click("More width")
  expect tab.value(characters) == "333.\n333." and on_stage(tab) == at_rest
  tab.click("Less height")
  expect tab.value(characters) == "333." and tab.is_disabled("Less height")
  expect tab.texts(css(".stepper output")) == ["4", "1"]
}

test "the drawing is in the ramp of the costume that's showing, and is never turned" {
  tab = open_small()
  click_all(tab, [part_row("Arm"), "Party", "Point"])
  expect read_svg(tab, "#drawing") == "0,0 ab"
  expect read_svg(tab, "[role=treeitem][aria-selected=true]") == "0,0 ab"
}

// The grid is as tall as the board, so there's no bar above it or below.
test "a stroke that leaves the board draws nothing until it comes back" {
  tab = open_small()
  tab.type(characters, "...\n...\n...")
  stroke(tab, "#drawing", [(0, 0), (0, -2), (2, -2), (2, 0)])
  stroke(tab, "#drawing", [(0, 2), (0, 4), (2, 4), (2, 2)])
  expect tab.value(characters) == "5.5\n...\n5.5"
}

test "erasing the top row with spaces leaves the other rows where they were" {
  tab = open_small()
  tab.type(characters, "   \n333")
  expect on_stage(tab) == "-1,0 .5..../333124/.....5"
}

test "the drawing that a long grid was typed over can be got back" {
  set_time_limit(120s)
  tab = open_small()
  tab.type(characters, "{"1".repeat(15)}\n".repeat(15))
  while not tab.is_disabled("Undo") { tab.click("Undo") }
  expect on_stage(tab) == at_rest
}

test "each visit to the characters is one step, whatever comes between two visits" {
  set_time_limit(120s)
  tab = open_small()
  tab.type(characters, "11\n22")
  after_first = on_stage(tab)
  each(
    tab.click("Shade 1"),
    tab.click(part_row("Arm")),
    tab.click("Flip left to right"),
    stroke(tab, "#drawing", [(0, 1)]),
  )

  before_second = on_stage(tab)
  tab.type(characters, "44\n55")
  after_second = on_stage(tab)
  tab.click("Undo")
  expect on_stage(tab) == before_second
  tab.click("Redo")
  expect on_stage(tab) == after_second

  tab.click("Undo")
  if before_second != after_first { tab.click("Undo") }
  expect on_stage(tab) == after_first
  tab.click("Undo")
  expect on_stage(tab) == at_rest and tab.is_disabled("Undo")
}

test "typing that goes on after another tab's change can be undone, as far as that change" {
  tab = open_small()
  tab.type(characters, "11")
  store(tab, small_project())
  tab.type(characters, "22")
  tab.click("Undo")
  expect on_stage(tab) == at_rest and tab.is_disabled("Undo")
}

const mistyped_flower = "12321\n23432\n34643\n23432\n12321"

test "a grid that's typed key by key, with a mistake, outlasts a look at another part" {
  tab = open_tab("/")
  tab.click(part_row("Flower"))
  tab.type(characters, "12321\n23032\n34543")
  for name in ["Hair", "Flower"] { tab.click(part_row(name)) }
  expect tab.value(characters) == "12321\n23032\n34543"
  tab.click("Discard this text")
  expect tab.value(characters) == "12321\n23..."
}

test "a pasted mistake waits with its part until it's mended, and the page asks before it goes" {
  set_time_limit(120s)
  tab = open_tab("/")
  tab.click(part_row("Hair"))
  hair = tab.value(characters)
  tab.click(part_row("Flower"))
  paste_over_grid(tab, mistyped_flower)
  message = "Line 3 has “6”. Use 1 to 5 for shades, and a dot for an empty cell."
  expect tab.texts(role(:alert)) == [message]

  tab.click(part_row("Hair"))
  expect tab.value(characters) == hair and tab.texts(role(:alert)) == []
  click_all(tab, ["Ramps", "All variants", "Workbench", part_row("Flower"), "Draw"])

  expect tab.value(characters) == mistyped_flower and tab.texts(role(:alert)) == [message]
  click_all(tab, ["Project: Brincante", "Download the project"])
  expect project_file.read(tab.downloads()[0].text()) == sample.project()

  if each(false, true) {
    paste_over_grid(tab, mistyped_flower.replace("6", "5"))
    tab.reload()
    tab.click(part_row("Flower"))
    expect tab.value(characters) == "12321\n23432\n34543\n23432\n12321"
    expect tab.browser_messages() == []
  } else {
    tab.reload()
    expect tab.browser_messages() == ["Leave site?"]
  }
}

test "discarding one part's text adds no step and leaves another's, until a project is started" {
  set_time_limit(120s)
  tab = open_tab("/")
  tab.click(part_row("Stars"))
  stars = tab.value(characters)
  paste_over_grid(tab, "1x")
  tab.click(part_row("Flower"))
  paste_over_grid(tab, mistyped_flower)
  tab.click("Discard this text")
  expect tab.value(characters) == ".4.4.\n43334\n.353.\n33232\n.2.2."
  expect tab.texts(role(:alert)) == [] and tab.is_disabled("Undo")

  tab.click(part_row("Stars"))
  expect tab.value(characters) == "1x"
  click_all(tab, ["Project: Brincante", "Start from the sample", "Replace", part_row("Stars")])

  expect tab.value(characters) == stars and tab.texts(role(:alert)) == []
}

fn saved_grid(tab: BrowserTab, part: Str) -> Text { art_of(saved(tab), part).grid.text() }

test "Enter starts an empty line, whatever the last one began with" {
  tab = open_tab("/")
  tab.click(part_row("Flower"))
  tab.press_in(characters, "ctrl+a")
  for key in ["space", "1", "enter", "2", "2", "2", "enter", "space", "3"] { tab.press(key) }
  expect tab.value(characters) == " 1\n222\n 3"
  expect saved_grid(tab, "Flower") == ".1.\n222\n.3."
}

test "an empty line at the top is a row, and those at the end aren't" {
  tab = open_tab("/")
  tab.click(part_row("Flower"))
  tab.press_in(characters, "ctrl+home")
  tab.press("enter")
  flower = art_of(saved(tab), "Flower")
  expect flower.grid.text() == ".....\n.4.4.\n43334\n.353.\n33232\n.2.2."
  expect flower.pivot == Point(2, 2)

  paste_over_grid(tab, "11\n22\n\n")
  expect saved_grid(tab, "Flower") == "11\n22"
}

test "the characters hold just the keys that were pressed, and the drawing has each in its place" {
  set_time_limit(120s)

  tab = open_small()
  enter = each("enter", "shift+enter")
  first = each("", " 2")
  typed = [first, "", " ", "1", "  ", " 2", "", "3 ", ".4", " 1", "5"]
  tab.press_in(characters, "ctrl+a")
  for y, line in typed {
    if y > 0 { tab.press(enter) }
    for key in line.chars {
      tab.press(if key == ' ' { "space" } else { "{key}" })
    }
  }

  tab.press("tab")
  expect tab.value(characters) == typed.join("\n") and not tab.is_focused(characters)
  expect saved_grid(tab, "Body")
    == typed.map(line => line.replace(" ", ".").pad_end(2, fill: '.')).join("\n")
}

test "the undo and redo keys go through a paste and a stroke, from inside the characters" {
  tab = open_tab("/")
  paste_over_grid(tab, "111\n222\n333")
  stroke(tab, "#drawing", [(1, 1)])
  expect saved_grid(tab, "Torso") == "111\n252\n333"
  tab.click(characters)
  tab.press("ctrl+z")
  expect saved_grid(tab, "Torso") == "111\n222\n333"
  tab.press("ctrl+z")
  expect saved(tab) == sample.project()
  for key in ["ctrl+shift+z", "ctrl+y"] { tab.press(key) }
  expect saved_grid(tab, "Torso") == "111\n252\n333" and tab.value(characters) == "111\n252\n333"
}

test "the undo and redo keys bring back no text that was discarded or undone" {
  tab = open_tab("/")
  torso = tab.value(characters)
  paste_over_grid(tab, "11x\n222")
  tab.click("Discard this text")
  tab.press("ctrl+z")
  expect saved_text(tab) is none and tab.value(characters) == torso

  paste_over_grid(tab, "111\n222\n333")
  tab.press("ctrl+z")
  expect saved(tab) == sample.project()

  stroke(tab, "#drawing", [(0, 0)])
  tab.press("ctrl+z")
  expect saved(tab) == sample.project()
  tab.press("ctrl+y")
  expect saved_grid(tab, "Torso") == "5{torso[1..]}" and not tab.is_focused(characters)
}

test "line breaks alone are no grid, and the largest grid can't be made larger" {
  tab = open_tab("/")
  tab.click(part_row("Flower"))
  paste_over_grid(tab, "\n\n")
  expect tab.texts(role(:alert)) == ["A grid needs at least one cell."]
  expect saved_text(tab) is none and tab.is_disabled("Undo")

  paste_over_grid(tab, List.filled(32, "1".repeat(32)).join("\n"))
  expect tab.texts(role(:alert)) == [] and tab.texts(css(".stepper output")) == ["32", "32"]
  expect tab.is_disabled("More width") and tab.is_disabled("More height")
}
