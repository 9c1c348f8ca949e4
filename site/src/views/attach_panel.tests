import test_tabs { BrowserTab, css, open_tab }
import ../fixtures { body }
import ../geometry { Point }
import ../page_helpers {
  at_rest, click_all, messages, on_stage, open_small, open_with, part_row, pointing, saved_text,
  small_project, stroke, tree_rows,
}

with test_tabs

fn open_at(part: Str) -> BrowserTab {
  tab = open_small()
  tab.click(part_row(part))
  tab.click("Attach")
  tab
}

test "a held part keeps its pixels in each pose, by an offset for each" {
  tab = open_at("Tool")
  expect tab.texts(css("#stance")) == ["In Rest: no offset."]
  tab.type("Hangs from", "Hat › tip")
  expect on_stage(tab) == at_rest and tab.texts(css("#stance")) == ["In Rest: 4 right, 2 down."]
  tab.click("Point")
  expect on_stage(tab) == pointing
  expect tab.texts(css("#stance")) == ["In Point: 2 right, 4 down, turned clockwise."]

  tab.type("Hangs from", "Nothing (it stands by itself)")
  expect on_stage(tab) == pointing and tree_rows(tab) == ["Body", "-Arm", "-Hat", "Tool"]
}

test "a part that isn't held jumps to its new point" {
  tab = open_at("Tool")
  tab.click("Hold its position when this changes")
  tab.type("Hangs from", "Hat › tip")
  expect on_stage(tab) == "-1,-1 .4.../353../33312"
  tab.click("Point")
  expect on_stage(tab) == "-1,-1 .4../353./3331/...2"
}

test "a part isn't offered its own branch, and keeps its row under the same parent" {
  tab = open_at("Arm")
  expect tab.count(css("option")) == 5 and tab.count(css("option"), showing: "Tool") == 0
  tab.type("Hangs from", "Body › pivot")
  expect tree_rows(tab) == ["Body", "-Arm", "--Tool", "-Hat"]
}

test "moving a point moves what hangs from it, in every pose" {
  tab = open_at("Body")
  stroke(tab, "#points", [(1, 1), (3, 0)])
  expect (tab.value("Column of tip"), tab.value("Row of tip")) == ("3", "0")
  dot = css("#points circle:not(.pivot)")
  expect (tab.attribute(dot, "cx"), tab.attribute(dot, "cy")) == ("3.5", "0.5")
  expect on_stage(tab) == "-1,0 353124/333..5"
  tab.click("Point")
  expect on_stage(tab) == "-1,0 3531/3332/..54"
}

test "the pivot can be typed, and what isn't a cell is put back" {
  tab = open_at("Tool")
  for typed in ["1", "", "32", "0.5"] {
    tab.type("Row of pivot", typed)
    tab.press("enter")
    expect tab.value("Row of pivot") == "1" and on_stage(tab) == "-1,0 353..4/333125"
  }
}

test "points are added, named apart and removed, unless a part hangs there" {
  tab = open_at("Arm")
  tab.click("Add a point")
  expect tab.is_checked("Place point")
  tab.type("Name of point", "Tip")
  tab.press("enter")
  tab.click("Remove Tip 2")
  expect tab.count(css(".points li")) == 2

  tab.click("Remove tip")
  expect tab.is_visible("That point holds Tool, so it can't be removed yet.")
  expect tab.count(css(".points li")) == 2
}

test "dragging a point that isn't the chosen one moves only that" {
  tab = open_at("Body")
  stroke(tab, "#points", [(1, 0), (2, 0)])
  expect tab.is_checked("Place pivot")
  expect (tab.value("Column of pivot"), tab.value("Column of tip")) == ("2", "3")
}

test "a point that's named pivot can be told from the pivot" {
  tab = open_at("Body")
  tab.type("Name of tip", "pivot")
  tab.click(part_row("Arm"))
  expect tab.texts(css("option"))[..2] == ["Body › pivot 2", "Body › pivot"]
}

test "a move that's out of range isn't announced as made" {
  var distant = small_project()
  distant.rig.move(body, :shift(Point(1_000_000, 0)), :every_pose)
  tab = open_with(distant)
  click_all(tab, [part_row("Tool"), "Attach"])
  tab.type("Hangs from", "Nothing (it stands by itself)")
  expect messages(tab) == ["That change is out of range, so it wasn't made."]
}

test "a part that's taken off its parent is no longer said to be behind it" {
  tab = open_at("Hat")
  tab.click("Draw behind its parent")
  tab.type("Hangs from", "Nothing (it stands by itself)")
  expect on_stage(tab) == at_rest and tab.texts(css("#stance")) == ["In Rest: no offset."]
}

// Wherever it hangs, the hat's one pixel is on the body, so Davi is credited unless it's behind.
test "the button, the tree and the words say behind just when the part is painted so" {
  tab = open_at("Hat")
  for _ in 0..2 {
    for joint in ["Body › tip", "Nothing (it stands by itself)", "Body › pivot"] {
      tab.type("Hangs from", joint)
      is_covered = not tab.has_text(css("#credits"), "Davi")
      expect tab.attribute("Draw behind its parent", "aria-pressed") == "{is_covered}"
      expect (tab.count(css(".part [aria-label='behind its parent']")) == 1) == is_covered
      expect tab.has_text(css("#stance"), "drawn behind") == is_covered
    }

    tab.click("Draw behind its parent")
  }
}

test "each turn is put in words, and so is a turn with a flip" {
  tab = open_tab("/")
  click_all(tab, [part_row("Leather hat"), "Attach"])
  for (button, words) in [
    ("Turn a quarter", "turned clockwise"),
    ("Turn a quarter", "turned halfway"),
    ("Turn a quarter", "turned counterclockwise"),
    ("Flip left to right", "turned and flipped"),
  ] {
    tab.click(button)
    expect tab.texts(css("#stance")) == ["In Rest: no offset, {words}."]
  }
}

test "a point that can't be removed names all that it holds, and Undo gets no step" {
  tab = open_tab("/")
  click_all(tab, [part_row("Head"), "Attach", "Remove crown"])
  expect messages(tab) == ["That point holds Hair, Leather hat, Crown, so it can't be removed yet."]
  expect saved_text(tab) is none and tab.is_disabled("Undo")
}
