// Flips in place from the page. in_place.tests tests the rule itself.
import test_tabs { css, open_tab, wait }
import ../fixtures { arm, body, drawn, dressed, tool }
import ../geometry { Point }
import ../page_helpers {
  characters, click_all, hold, messages, on_stage, open_small, open_with, part_row, saved_text,
  small_project, store_unheard,
}
import ../project { Project }
import ../project_file
import ../rig { Rig }
import ../sample/sample
import ../window_helpers { Device }

with test_tabs

const across = "Flip left to right in place"
const down = "Flip top to bottom in place"

// What's saved after these clicks on the sample, and then these keys on the stage. This is done in
// a second browser, where each call goes on from the last.
fn by_hand(clicks: [Text], keys: [Text]) -> Text? {
  tab = open_tab("/", browser: "by hand")
  click_all(tab, clicks)
  tab.focus(css("#stage"))
  for key in keys { tab.press(key) }
  text = saved_text(tab)
  tab.close()
  text
}

test "the hat's button is a flip and 7 nudges, and one Undo takes it back" {
  tab = open_tab("/")
  click_all(tab, [part_row("Leather hat"), down])
  expect saved_text(tab) == by_hand([part_row("Leather hat")], ["v"] + List.filled(7, "up"))
  credits = tab.texts(css("#credits li"))
  expect credits.has("Dandara Luz Hair 36 px") and credits.has("Cecília Sato Flower 2 px")
  expect not tab.has_text(css("#checks"), "hidden") and messages(tab).is_empty()
  tab.click("Undo")
  expect saved_text(tab) == project_file.write(sample.project()) and tab.is_disabled("Undo")
}

test "Shift+V goes by the costume that's showing" {
  (costume, nudges) = each(("Frevo", 16), ("Cangaço", 21))
  tab = open_tab("/")
  click_all(tab, [costume, part_row("Head")])
  tab.press_in(css("#stage"), "shift+v")
  expect saved_text(tab) == by_hand([part_row("Head")], ["v"] + List.filled(nudges, "up"))
}

test "Shift+H goes by the pose that's showing" {
  tab = open_tab("/")
  click_all(tab, ["Dance", part_row("Left leg")])
  tab.press_in(css("#stage"), "shift+h")
  expect saved_text(tab)
    == by_hand(["Dance", part_row("Left leg")], ["h"] + List.filled(8, "right"))
}

test "a flip in every pose is one step for Undo" {
  set_time_limit(120s)
  tab = open_tab("/")
  click_all(tab, [part_row("Left arm"), "In every pose", across])
  for pose in ["Rest", "Wave", "Cartwheel"] {
    _ = by_hand([pose, part_row("Left arm")], ["h"] + List.filled(4, "left"))
  }

  expect saved_text(tab)
    == by_hand(["Dance", part_row("Left arm")], ["h"] + List.filled(4, "right"))
  tab.click("Undo")
  expect saved_text(tab) == project_file.write(sample.project()) and tab.is_disabled("Undo")
}

test "a grid's margins don't count, and its text stays" {
  var project = dressed(Rig("Rest"))
  _ = project.rig.add(drawn("Bar", "Ana", "..1234.\n..5...."), none)
  tab = open_with(project)
  expect on_stage(tab) == "2,0 1234/5..."
  tab.click(across)
  expect on_stage(tab) == "2,0 4321/...5" and tab.value(characters) == "..1234.\n..5...."
}

test "a part that's left off gets a reason and no step, but can still be flipped" {
  tab = open_with(sample.project())
  before = saved_text(tab)
  click_all(tab, [part_row("Crown"), each(across, down)])
  expect messages(tab) == ["Crown is left off in Cangaço, so there's nothing to flip in place."]
  expect saved_text(tab) == before and tab.is_disabled("Undo")
  tab.click("Flip top to bottom")
  expect saved_text(tab) != before and not tab.is_disabled("Undo")
}

test "an empty branch gets its own reason, and what was undone can still be redone" {
  var project = small_project()
  project.rig.change_art(arm, art => art.grid = drawn("", "", "..").grid)
  project.set_worn(tool, 0, false)
  tab = open_with(project)
  click_all(tab, [part_row("Arm"), "Turn a quarter", "Undo", across])
  expect messages(tab)
    == ["Arm and its branch have no pixels in Plain, so there's nothing to flip in place."]
  expect tab.is_disabled("Undo") and not tab.is_disabled("Redo")
}

test "a hidden part is left as it is, and the page names those poses" {
  tab = open_tab("/")
  click_all(tab, [part_row("Flower"), across])
  expect messages(tab) == ["Flower is completely hidden in Rest, so it wasn't flipped there."]
  expect tab.is_disabled("Undo")

  for _ in 0..9 { tab.press_in(css("#stage"), "down") }
  wait(10s)
  before = saved_text(tab)
  click_all(tab, ["In every pose", across])
  expect messages(tab)
    == ["Flower is completely hidden in Wave, Dance and Cartwheel, so it wasn't flipped there."]
  expect saved_text(tab) != before
  tab.click("Undo")
  expect saved_text(tab) == before
}

test "with no part, there's nothing to press" {
  tab = open_with(Project.blank())
  expect tab.is_disabled(across) and tab.is_disabled(down)
}

test "the key calls off a drag, and the box is where the part was" {
  tab = open_small()
  hold(tab, "#stage", [(2, 1), (4, 3)])
  tab.press("shift+h")
  tab.pointer_up()
  expect on_stage(tab) == "-1,0 353.../333421/...5.."
}

test "the box comes from a save that this tab slept through, which may have deleted the part" {
  tab = open_small()
  tab.click(part_row("Arm"))
  var newer = small_project()
  newer.remove_branch(tool)
  store_unheard(tab, newer)
  tab.click(across)
  expect on_stage(tab) == "-1,0 353../33321"

  newer.remove_branch(arm)
  store_unheard(tab, newer)
  tab.press_in(css("#stage"), "shift+v")
  expect on_stage(tab) == "-1,0 353/333" and messages(tab).is_empty()
}

test "a flip that would put the offset out of range is refused" {
  var project = small_project()
  project.rig.move(body, :shift(Point(1_000_000, 0)), :every_pose)
  tab = open_with(project)
  tab.click(across)
  expect messages(tab) == ["That change is out of range, so it wasn't made."]
  expect tab.is_disabled("Undo")
}

test "the help and the tooltips give the keys" {
  tab = open_small()
  expect [across, down, "Flip left to right", "Undo"].map(it => tab.attribute(it, "data-tip-keys"))
    == ["Shift+H", "Shift+V", "H", none]
  tab.click("How it works")
  (labels, keys) = (tab.texts(css("dl.shortcuts dt")), tab.texts(css("dl.shortcuts dd")))
  expect [across, down].map(it => labels.find(it).map(at => copy keys[at]))
    == ["Shift H", "Shift V"]
}

test "both can be tapped on a phone" {
  width = each(320, 390)
  tab = Device { width, height: 700, is_touch: true }.open(small_project())
  for target in [across, down] {
    tab.tap(target)
    box = tab.bounding_box(target)
    expect box.x >= 0.0 and box.x + box.width <= F64(width)
  }

  expect on_stage(tab) == "-1,0 5...../421333/...353"
}
