import test_tabs { css, open_tab }
import ../fixtures { arm }
import ../page_helpers {
  aim, at_rest, hold, on_stage, open_small, pointing, small_project, store_unheard, stroke,
}

with test_tabs

const arm_lowered = "-1,0 353.../333.../...124/.....5"

test "a flip mirrors the whole figure, and a second restores it" {
  tab = open_small()
  tab.click("Flip left to right")
  expect on_stage(tab) == "-4,0 ...353/421333/5....."
  tab.click("Flip left to right")
  expect on_stage(tab) == at_rest
  tab.click("Flip top to bottom")
  expect on_stage(tab) == "-1,-2 .....5/333124/353..."
  tab.press("v")
  expect on_stage(tab) == at_rest
}

test "a click selects a part, and the keys then move it in this pose alone" {
  tab = open_small()
  stroke(tab, "#stage", [(3, 1)])
  expect tab.attribute(css(".selection"), "d") == "M2 1h1M2 2h1M2 1v1M3 1h1M3 2h1M4 1v1"
  expect tab.is_disabled("Undo")
  tab.press("r")
  expect on_stage(tab) == pointing
  tab.press("s")
  for key in ["down", "down", "up", "left", "right"] { tab.press(key) }
  expect on_stage(tab) == arm_lowered
  tab.click("Point")
  expect on_stage(tab) == pointing
}

test "a move can be made in every pose" {
  tab = open_small()
  tab.click("In every pose")
  stroke(tab, "#stage", [(0, 0), (-1, 0)])
  tab.press("left")
  tab.click("Point")
  expect on_stage(tab) == "-2,0 5333./.3331/....2/...54"
}

test "a drag is one step to undo, and is kept after a reload" {
  tab = open_small()
  stroke(tab, "#stage", [(2, 1), (6, 5), (2, 2)])
  expect on_stage(tab) == arm_lowered
  tab.press("ctrl+z")
  expect on_stage(tab) == at_rest and tab.is_disabled("Undo")
  tab.click("Redo")
  tab.reload()
  expect on_stage(tab) == arm_lowered
}

test "Escape calls off a drag, however the pointer goes on" {
  tab = open_small()
  hold(tab, "#stage", [(2, 1), (2, 2)])
  expect on_stage(tab) == arm_lowered
  tab.press("escape")
  aim(tab, "#stage", 5, 5)
  tab.pointer_up()
  expect on_stage(tab) == at_rest and tab.is_disabled("Undo")
}

test "a second finger is ignored, and an interrupted touch changes nothing" {
  tab = open_small()
  tab.finger_down(css("#stage"), 2.5, 1.5)
  tab.finger_move(css("#stage"), 2.5, 2.5)
  tab.finger_down(css("#stage"), 0.5, 0.5, finger: 2)
  tab.finger_move(css("#stage"), 0.5, -4.5, finger: 2)
  tab.finger_up(finger: 2)
  expect on_stage(tab) == arm_lowered
  tab.cancel_touch()
  expect on_stage(tab) == at_rest
}

test "a part that's hidden behind its parent can be pulled out, and is credited again" {
  tab = open_small()
  expect tab.is_disabled("Draw behind its parent")
  stroke(tab, "#stage", [(0, 0)])
  tab.click("Draw behind its parent")
  expect tab.attribute(css(".hidden-part"), "d") == "M0 0h1M0 1h1M0 0v1M1 0v1"
  expect not tab.has_text(css("#credits"), "Davi")
  stroke(tab, "#stage", [(0, 0), (0, -1)])
  expect on_stage(tab) == "-1,-1 .5..../333.../333124/.....5"
  expect tab.has_text(css("#credits"), "Davi")
}

test "another tab's change isn't erased by a drag that's under way, or by Undo" {
  tab = open_small()
  stroke(tab, "#stage", [(2, 1), (2, 2)])
  other = open_tab("/")
  hold(tab, "#stage", [(0, 0), (0, -3)])
  other.click("Flip left to right")
  tab.pointer_up()
  expect on_stage(tab) == "-4,0 ...353/...333/421.../5....."
  expect on_stage(other) == on_stage(tab) and tab.is_disabled("Undo")
}

test "the stage says why the selected part can't be seen" {
  tab = open_small()
  stroke(tab, "#stage", [(0, 0)])
  tab.press("b")
  expect tab.texts(css("#advice")) == ["Drag the hidden part's outline to pull it out."]
  tab.click("Party")
  expect tab.texts(css("#advice")) == ["The selected part is left off here. See Dress."]
}

test "a seam is outlined where it merges, until the outlines are turned off" {
  tab = open_small()
  stroke(tab, "#stage", [(0, 0), (5, 2)])
  expect tab.texts(css("#checks li")) == ["Tool and Hat merge along 1 px of their 1 px border."]
  expect tab.attribute(css(".seam"), "d") == "M4 2h1M4 3h1M4 2v1M5 2h1M5 3h1M6 2v1"
  tab.click("Show outlines")
  expect tab.count(css(".seam")) == 0
}

test "a drag changes only the pose that's showing, where its pivot is marked" {
  tab = open_small()
  tab.click("Point")
  stroke(tab, "#stage", [(2, 3), (3, 4)])
  expect (tab.attribute(css(".pivot"), "cx"), tab.attribute(css(".pivot"), "cy")) == ("3.5", "4.5")
  tab.click("Rest")
  expect on_stage(tab) == at_rest
}

test "a part goes behind only in the pose that's showing" {
  tab = open_small()
  stroke(tab, "#stage", [(0, 0)])
  tab.press("b")
  expect tab.attribute("Draw behind its parent", "aria-pressed") == "true"
  tab.click("Point")
  expect tab.attribute("Draw behind its parent", "aria-pressed") == "false"
  expect on_stage(tab) == pointing
}

test "a change builds on a save that this tab slept through" {
  tab = open_small()
  var newer = small_project()
  newer.remove_branch(arm)
  store_unheard(tab, newer)
  tab.click("Flip top to bottom")
  expect on_stage(tab) == "-1,-1 333/353"
}

test "a snap is made in the pose that's showing, or in every pose" {
  tab = open_small()
  stroke(tab, "#stage", [(2, 1), (2, 2)])
  tab.press("s")
  expect on_stage(tab) == at_rest
  tab.click("Point")
  expect on_stage(tab) == pointing

  tab.click("Rest")
  tab.click("In every pose")
  tab.click("Snap to its attachment point")
  tab.click("Point")
  expect on_stage(tab) == at_rest
}

test "a part goes behind in every pose, and comes back to the front in just one" {
  tab = open_small()
  tab.click("In every pose")
  stroke(tab, "#stage", [(0, 0)])
  tab.press("b")
  tab.click("In every pose")
  tab.click("Point")
  expect on_stage(tab) == "-1,0 333./3331/...2/..54"
  tab.click("Draw behind its parent")
  expect on_stage(tab) == pointing
  tab.click("Rest")
  expect on_stage(tab) == "-1,0 333.../333124/.....5"
}

test "a part that's dragged off the stage stops at its edge" {
  tab = open_small()
  hold(tab, "#stage", [(0, 0), (-20, 0)])
  at_edge = on_stage(tab)
  aim(tab, "#stage", -25, 0)
  expect at_edge != at_rest and on_stage(tab) == at_edge
}
