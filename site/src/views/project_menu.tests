import json
import test_tabs { BrowserTab, css, open_tab, role }
import ../fixtures { arm, body, tip_of, tool }
import ../geometry { Point }
import ../page_helpers {
  at_rest, click_all, on_stage, open_file, open_small, open_with, open_with_text, small_project,
}
import ../project_file
import ../sample/sample
import ../sample_helpers { with_end_at }

with test_tabs

fn choose(tab: BrowserTab, title: Str, item: Str) {
  tab.click("Project: {title}")
  tab.click(item)
}

test "one member downloads a project, and another opens it" {
  tab = open_small()
  choose(tab, "Test", "Rename…")
  tab.type("Name", "Saci")
  tab.click("Save")
  choose(tab, "Saci", "Download the project")
  [file] = tab.downloads() else panic("there should be one download")
  expect file.name == "Saci.sprite.json"

  friend = open_tab("/", browser: "friend")
  open_file(friend, file.name, file.body)
  friend.click("Replace")
  expect on_stage(friend) == at_rest and friend.is_visible("Project: Saci")
}

test "a file that isn't a project changes nothing" {
  tab = open_small()
  open_file(tab, "notes.json", `{"title":"Notes"}`)
  expect tab.is_visible("notes.json isn't a project that this page can open.")
  expect on_stage(tab) == at_rest
}

test "starting over asks first, and can be undone" {
  tab = open_small()
  choose(tab, "Test", "Start an empty project")
  tab.click("Cancel")
  expect on_stage(tab) == at_rest
  choose(tab, "Test", "Start an empty project")
  tab.click("Replace")
  expect on_stage(tab) == ""
  tab.click("Undo")
  expect on_stage(tab) == at_rest
}

test "the page says so if what it saved can't be read, and keeps that text" {
  tab = open_with_text("damaged")
  expect tab.has_text(role(:alert), "can't be read")
  tab.click("Flip left to right")
  expect tab.stored(:local, "project.unread") == "damaged"
}

test "a change that couldn't be read back is refused, so the project still opens" {
  var distant = small_project()
  distant.rig.move(body, :shift(Point(1_000_000, 0)), :every_pose)
  tab = open_with(distant)
  tab.press_in(css("#stage"), "right")
  expect tab.is_visible("That change is out of range, so it wasn't made.")
  tab.reload()
  expect on_stage(tab) == "999999,0 353.../333124/.....5"
}

test "an artist whom a file spells in two ways is credited once" {
  var sent = small_project()
  sent.rig.change_art(arm, art => art.artist = "ana")
  tab = open_tab("/")
  open_file(tab, "sent.json", project_file.write(sent))
  tab.click("Replace")
  expect tab.texts(css("#credits li")) == ["Ana Arm, Body 7 px", "Caio Tool 2 px", "Davi Hat 1 px"]
}

test "two poses that a file names alike get their own lines of credits" {
  var sent = small_project()
  sent.rig.rename_pose(1, "Rest")
  tab = open_tab("/")
  open_file(tab, "sent.json", project_file.write(sent))
  tab.click("Replace")
  tab.click("All variants")
  expect tab.texts(css(".opener"))
    == ["Plain, Rest", "Plain, Rest 2", "Party, Rest", "Party, Rest 2"]
}

test "a new ramp doesn't color what chose one that's been cut from the file" {
  var sent = small_project()
  sent.rig.change_art(body, art => art.ramp = 4)
  tab = open_with(sent)
  tab.click("Ramps")
  tab.click("Add a ramp from this color")
  expect on_stage(tab) == at_rest
}

test "a file that differs only in which ramp comes first is opened" {
  ramps = small_project().ramps.map((id, ramp) => "[{id},{json.encode(ramp)}]")
  text = project_file.write(small_project()).replace(ramps.join(","), ramps.reversed().join(","))
  tab = open_small()
  open_file(tab, "sent.json", text)
  tab.click("Replace")
  expect on_stage(tab) == "-1,0 xzx.../xxxvwy/.....z"
  tab.click("Undo")
  expect on_stage(tab) == at_rest
}

test "a file that's nested too deeply to draw doesn't replace the project" {
  set_time_limit(120s)
  tab = open_small()
  chain = with_end_at(small_project(), 4002, from: tip_of(tool))
  open_file(tab, "chain.json", project_file.write(chain))
  if tab.count("Replace") > 0 { tab.click("Replace") }
  tab.reload()
  expect on_stage(tab) == at_rest
}

test "every screen works on the deepest tree that the page accepts" {
  set_time_limit(120s)
  depths = [125, 250, 500, 1000, 2000, 4000]
  chains = depths.map(depth => with_end_at(small_project(), depth, from: tip_of(tool)))
  deepest = chains.last_where(it => project_file.is_acceptable(it)) else panic("125 deep is fair")
  tab = open_with(deepest)
  click_all(tab, ["Flip left to right", "Attach", "Dress", "All variants"])
  expect tab.texts(css(".artists"))[0] == "Ana, Bia, Caio, Davi, Eva"
}

test "a save that can't be read downloads from the warning, and later from the menu" {
  whole = project_file.write(sample.project())
  cut = whole.first_bytes(whole.size - 40)
  tab = open_with_text(cut)
  tab.click("Download that save")
  tab.click("Flip left to right")
  tab.reload()
  choose(tab, "Brincante", "Download the unreadable save")
  expect tab.downloads().map(file => file.text()) == [cut, cut]

  fresh = open_tab("/", browser: "fresh")
  fresh.click("Project: Brincante")
  expect fresh.texts(role(:menuitem)) == [
    "Download the project",
    "Take parts from a file…",
    "Rename…",
    "Start an empty project",
    "Start from the sample",
  ]
}
