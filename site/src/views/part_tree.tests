import test_tabs { css, open_tab }
import ../fixtures { body }
import ../geometry { Point }
import ../page_helpers {
  at_rest, on_stage, open_small, open_with, part_row, pointing, small_project, tree_rows,
}
import ../parts { Anchor }

with test_tabs

test "the tree shows the nesting, and marks what's hidden or left off" {
  tab = open_small()
  expect tree_rows(tab) == ["Body", "-Arm", "--Tool", "-Hat"]
  tab.click(part_row("Hat"))
  tab.click("Draw behind its parent")
  expect tab.texts(css(".part")) == ["Body", "Arm", "Tool", "Hat hidden"]
  tab.click("Party")
  expect tab.texts(css(".part")) == ["Body", "Arm", "Tool", "Hat off"]
}

test "a row that's dragged to a new parent shifts in no pose, and then follows that parent" {
  tab = open_small()
  tab.drag(part_row("Tool"), part_row("Hat"))
  expect tree_rows(tab) == ["Body", "-Arm", "-Hat", "--Tool"]
  expect tab.is_visible(
    "Tool now hangs from Hat › tip. It kept its place in every pose. It's now left off in Party."
  )
  expect on_stage(tab) == at_rest
  tab.click("Point")
  expect on_stage(tab) == pointing

  tab.click(part_row("Hat"))
  tab.press_in(css("#stage"), "left")
  expect on_stage(tab) == "-1,0 533./3331/...2/.54."
}

test "a dropped row takes the nearest attachment point" {
  tab = open_tab("/")
  tab.drag(part_row("Right sandal"), part_row("Belt"))
  expect tab.has_text(css(".toast"), "Right sandal now hangs from Belt › right hip.")
}

test "a row can't be dropped in its own branch" {
  tab = open_small()
  tab.drag(part_row("Arm"), part_row("Tool"))
  expect tree_rows(tab) == ["Body", "-Arm", "--Tool", "-Hat"] and tab.is_disabled("Undo")
}

test "the keys reorder siblings, which decides the one that's on top" {
  tab = open_small()
  tab.click(part_row("Hat"))
  for key in ["right", "right", "down"] { tab.press_in(css("#stage"), key) }
  expect on_stage(tab) == "-1,0 333.../333524/.....5"
  tab.click(part_row("Hat"))
  tab.press("alt+shift+up")
  expect tree_rows(tab) == ["Body", "-Hat", "-Arm", "--Tool"]
  expect on_stage(tab) == "-1,0 333.../333124/.....5"
}

test "the nearest attachment point is the nearest in the pose that's showing" {
  var hooked = small_project()
  hooked.rig.change_art(body, art => _ = art.add_anchor(Anchor { name: "hem", at: Point(2, 3) }))
  tab = open_with(hooked)
  tab.click("Point")
  tab.drag(part_row("Tool"), part_row("Body"))
  expect tab.has_text(css(".toast"), "Tool now hangs from Body › hem.")
  expect on_stage(tab) == pointing
}
