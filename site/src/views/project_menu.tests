import test_tabs { BrowserTab, css, open_blank_tab, open_tab, role }
import ../page_helpers { at_rest, on_stage, open_small, open_with, small_project }

with test_tabs

fn choose(tab: BrowserTab, title: Str, item: Str) {
  tab.click("Project: {title}")
  tab.click(item)
}

fn open_file(tab: BrowserTab, name: Str, body: [u8]) {
  tab.add_file(name, "application/json", body)
  tab.type(css("input[type=file]"), name)
}

test "one member downloads a project, and another opens it" {
  tab = open_small()
  choose(tab, "Test", "Rename…")
  tab.type("Name", "Saci")
  tab.click("Save")
  choose(tab, "Saci", "Download the project")
  [file] = tab.downloads() else panic("there should be one download")
  expect file.name == "Saci.sprite.json"

  friend = open_tab("/", browser: "friend")
  open_file(friend, file.name, file.body)
  friend.click("Replace")
  expect on_stage(friend) == at_rest and friend.is_visible("Project: Saci")
}

test "a file that isn't a project changes nothing" {
  tab = open_small()
  open_file(tab, "notes.json", `{"title":"Notes"}`)
  expect tab.is_visible("notes.json isn't a project that this page can open.")
  expect on_stage(tab) == at_rest
}

test "starting over asks first, and can be undone" {
  tab = open_small()
  choose(tab, "Test", "Start an empty project")
  tab.click("Cancel")
  expect on_stage(tab) == at_rest
  choose(tab, "Test", "Start an empty project")
  tab.click("Replace")
  expect on_stage(tab) == ""
  tab.click("Undo")
  expect on_stage(tab) == at_rest
}

test "the page says so if what it saved can't be read, and keeps that text" {
  tab = open_blank_tab()
  tab.store(:local, "project", "damaged")
  tab.visit("/")
  expect tab.has_text(role(:alert), "can't be read")
  tab.click("Flip left to right")
  expect tab.stored(:local, "project.unread") == "damaged"
}

test "a change past the limits is refused, so the project still opens" {
  var crowded = small_project()
  for number in 3..=24 { crowded.rig.add_pose("Pose {number}", 0) }
  tab = open_with(crowded)
  tab.click("Add, rename or delete a pose")
  tab.click("New pose…")
  tab.type("Name", "One too many")
  tab.click("Save")
  expect tab.is_visible("A project can have 200 parts, 24 poses and 24 costumes.")
  tab.reload()
  expect tab.count(css(".strip-pose .choice")) == 24
}
