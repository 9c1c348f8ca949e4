import test_tabs { BrowserTab, css, open_tab, role, wait }
import ../fixtures { drawn, hat, tip_of, tool }
import ../geometry { Point }
import ../page_helpers {
  characters, click_all, on_stage, open_small, open_with, part_row, paste_over_grid, read_svg,
  saved, saved_text, selected_name, small_project, store_unheard,
}
import ../parts { Anchor }
import ../sample/sample
import ../sample_helpers {
  art_of, change_named, grid_of, part_named, ramp_names, renamed_sample, sample_with_new_flower,
  sample_with_own_work, sample_with_plume, with_end_at,
}
import ../window_helpers { Device }

with test_tabs

fn choose_file(tab: BrowserTab, text: Str) {
  tab.add_file("sent.json", "application/json", text.bytes)
  tab.type(css("dialog input[type=file]"), "sent.json")
}

fn open_dialog(tab: BrowserTab) {
  tab.click(css("[aria-label^='Project: ']"))
  tab.click("Take parts from a file…")
}

// Typing finds a row that the tree hasn't drawn yet.
fn choose_part(tab: BrowserTab, name: Str) {
  tab.focus(file_tree)
  for letter in name.cut(' ').0.chars { tab.press("{letter}") }
  tab.click(css(".offer .label", text: name))
}

const file_tree = "The file's parts"

fn begin(tab: BrowserTab, file: Project, part: Str) {
  open_dialog(tab)
  choose_file(tab, project_file.write(file))
  choose_part(tab, part)
}

fn begin_update(tab: BrowserTab, file: Project, part: Str) {
  begin(tab, file, part)
  tab.click("Update one of my parts from it")
}

// Each list that shows, under its heading.
fn lists(tab: BrowserTab) -> List<Text> { tab.texts(css(".preview h2, .preview li"))[1..] }

fn credits(tab: BrowserTab) -> List<Text> { tab.texts(css(".credit strong, .credit .number")) }

test "adding a second hat is one step, which Undo takes back exactly" {
  set_time_limit(120s)
  tab = open_with(sample.project())
  begin(tab, sample.project(), "Leather hat")
  tab.type("Hang it from", "Left arm › grip")
  expect lists(tab) == ["Parts to be added", "Leather hat", "Stars"]
  tab.click("Add")
  expect tab.count(css("dialog")) == 0 and selected_name(tab) == "Leather hat"
  expect (saved(tab).rig.parts.size, saved(tab).ramps.size) == (26, 10)
  expect credits(tab).join(" ")
    == "Zé Raimundo 334 px João Pena 108 px Iara Nunes 92 px Tainá Moura 58 px Dandara Luz 26 px"

  // It's the new hat that's selected, and not the old.
  tab.click("Attach")
  expect tab.value("Hangs from") == "{part_named(sample.project(), "Left arm")}-1"
  tab.click("Undo")
  expect saved_text(tab) == project_file.write(sample.project())
  expect tab.is_disabled("Undo")
}

test "an empty project is told what comes with a head, and what doesn't" {
  set_time_limit(120s)
  tab = open_with(Project.blank())
  begin(tab, sample.project(), "Head")
  expect lists(tab) == [
    "Parts to be added", "Head", "Face", "Hair", "Flower", "Leather hat", "Stars", "Crown",
    "Ramps to be added", "Canela", "Algodão", "Noite", "Urucum", "Couro", "Ouro",
    "Poses that don't come", "Wave", "Dance", "Cartwheel",
    "Costumes that don't come", "Cangaço", "Frevo", "Capoeira", "Carnaval",
  ]
  tab.click("Add")
  expect credits(tab).join(" ")
    == "Zé Raimundo 124 px João Pena 94 px Tainá Moura 46 px Dandara Luz 26 px"
  expect tab.texts(css("#checks li"))[0] == "Flower is completely hidden."
}

test "a ramp that differs is named, and so is a part that no costume would wear" {
  set_time_limit(120s)
  tab = open_tab("/")
  begin(tab, renamed_sample(), "Berimbau")
  tab.type("Hang it from", "Leather hat › pivot")
  expect tab.texts(css("#arrivals li"))
    == ["Berimbau (worn in no costume)", "Gourd (worn in no costume)"]
  tab.type("Hang it from", "Left arm › grip")
  expect lists(tab) == [
    "Parts to be added",
    "Berimbau",
    "Gourd",
    "Ramps to be added",
    "Latão",
    "Ramps whose shades differ (yours are kept)",
    "Couro",
    "Poses that don't come",
    "Samba",
    "Costumes that don't come",
    "Maracatu",
  ]
}

test "the preview is my current variant, as the stage then shows it" {
  tab = open_small()
  click_all(tab, ["Point", "Party"])
  begin(tab, small_project(), "Arm")
  tab.type("Hang it from", "Nothing (it stands by itself)")
  expect tab.texts(css(".preview h2"))[0] == "Party, Point, as it would be"
  expect read_svg(tab, "#preview") == "-1,0 3a3./3b3a/ed.b/..ed"
  expect on_stage(tab) == "-1,0 333./333a/...b/..ed"
  tab.click("Add")
  expect on_stage(tab) == "-1,0 3a3./3b3a/ed.b/..ed"
}

test "cancelling changes nothing, and gives Undo no step" {
  set_time_limit(120s)
  tab = open_with(sample.project())
  begin(tab, sample.project(), "Leather hat")
  tab.type("Hang it from", "Left arm › grip")
  if each(true, false) { tab.click("Cancel") } else { tab.press("escape") }
  expect tab.count(css("dialog")) == 0 and tab.is_disabled("Undo") and selected_name(tab) == "Torso"
  expect saved(tab) == sample.project()
}

test "a file that can't be opened is refused with the reason, and another can be chosen" {
  set_time_limit(120s)
  whole = project_file.write(sample.project())
  tab = open_small()
  begin(tab, sample.project(), "Crown")
  for (text, reason) in [
    (whole.first_bytes(whole.size - 40), "It's damaged, or isn't a project."),
    (whole.replace("Iara Nunes", " "), "A part has no artist."),
    (project_file.write(Project.blank()), "It has no parts."),
  ] {
    choose_file(tab, text)
    expect tab.texts(role(:alert)) == ["Nothing can be taken from this file. {reason}"]
    expect tab.count("Add") == 0 and saved(tab) == small_project()
  }

  // The second good file has no part with the id that's chosen in the first.
  choose_file(tab, whole)
  choose_part(tab, "Crown")
  choose_file(tab, project_file.write(small_project()))
  expect tab.texts(css("#arrivals li")) == ["Body", "Arm", "Tool", "Hat"]
}

test "a branch that would be too deep is refused whole, and one that just fits is added" {
  set_time_limit(180s)
  mine = with_end_at(small_project(), 499)
  tab = open_with(mine)
  begin(tab, sample.project(), "Leather hat")
  tab.type("Hang it from", "End › pivot")
  expect tab.texts(role(:alert)) == [
    "Nothing can be taken this way. The tree is too deep. A part can have at most 500 parts above it.",
  ]
  expect tab.is_disabled("Add") and saved(tab) == mine

  choose_part(tab, "Stars")
  tab.click("Add")
  now = saved(tab)
  expect now.rig.parts[part_named(now, "Stars")].depth == 500 and selected_name(tab) == "Stars"
  expect ramp_names(now) == ramp_names(mine) + ["Ouro"]
}

test "an update lists what it would redraw, spares what's unticked, and then has nothing to do" {
  set_time_limit(120s)
  (mine, file) = (sample_with_own_work(), sample_with_new_flower())
  tab = open_with(mine)
  begin_update(tab, file, "Head")
  expect lists(tab) == [
    "Parts to be redrawn",
    "Face Changes its drawing. Before: João Pena After: João Pena",
    "Hair Changes its points. Before: Dandara Luz After: Dandara Luz",
    "Flower Changes its drawing, pivot, artist. Before: Cecília Sato After: Bia Lima",
  ]
  tab.click("Redraw Face, on Head")
  tab.click("Update")
  expect selected_name(tab) == "Head" and art_of(saved(tab), "Face") == art_of(mine, "Face")
  tab.click("Frevo")
  expect tab.texts(css(".credit")).has("Bia Lima Flower 8 px")

  begin_update(tab, file, "Head")
  expect tab.texts(css("#redrawings strong")) == ["Face"] and tab.is_enabled("Update")
  tab.click("Redraw Face, on Head")
  expect tab.is_visible("There's nothing to change.") and tab.is_disabled("Update")
  tab.click("Cancel")
  tab.click("Undo")
  expect saved(tab) == mine and tab.is_disabled("Undo")
}

test "an unticked hat says that it gains the point for its new plume" {
  set_time_limit(120s)
  tab = open_tab("/")
  begin_update(tab, sample_with_plume(), "Leather hat")
  tab.click("Redraw Leather hat, on Head")
  expect lists(tab) == [
    "Parts to be redrawn",
    "Leather hat Only gains tip. Before: Zé Raimundo After: Zé Raimundo",
    "Parts to be added",
    "Plume",
  ]
  tab.click("Update")
  expect tab.texts(css(".credit", showing: "Plume"))
    == ["Zé Raimundo Bandolier, Leather hat, Left sandal, Plume, Right sandal 206 px"]
}

test "an update from the same work says that there's nothing to change" {
  tab = open_tab("/")
  begin_update(tab, sample.project(), "Torso")
  expect lists(tab) == [] and tab.is_visible("There's nothing to change.")
  expect tab.is_disabled("Update") and tab.is_disabled("Undo")
}

test "both drawings show in my ramp, and the preview follows the tick" {
  var file = small_project()
  change_named(edit file, "Tool", art => (art.grid, art.pivot) = (grid_of("12"), Point(1, 0)))
  tab = open_small()
  tab.click("Party")
  begin_update(tab, file, "Tool")
  expect read_svg(tab, "[aria-label=Before]") == "0,0 d/e"
  expect read_svg(tab, "[aria-label=After]") == "-1,0 ab"
  expect read_svg(tab, "#preview") == "-1,0 333.../333aab"
  tab.click("Redraw Tool, on Arm")
  expect read_svg(tab, "#preview") == on_stage(tab)
  tab.click("Redraw Tool, on Arm")
  tab.click("Update")
  expect on_stage(tab) == "-1,0 333.../333aab"
}

test "a part with no namesake of mine waits for me to pick the one to update" {
  var file = small_project()
  change_named(edit file, "Tool", art => (art.name, art.grid) = ("Wand", grid_of("1")))
  tab = open_small()
  begin_update(tab, file, "Wand")
  expect tab.is_visible("Choose the part of yours to update.") and tab.is_disabled("Update")
  tab.type("My part to update", "Hat, on Body")
  tab.click("Update")
  expect selected_name(tab) == "Hat" and on_stage(tab) == "-1,0 313.../333124/.....5"
}

test "an update that would carry a point out of range is refused, until that part is unticked" {
  var mine = small_project(), file = small_project()
  change_named(edit mine, "Arm", art => art.anchors[1] = Anchor { name: "far", at: Point(31, 0) })
  change_named(edit file, "Arm", art => art.pivot = Point(1, 0))
  change_named(edit file, "Tool", art => art.artist = "Eva")
  tab = open_with(mine)
  begin_update(tab, file, "Arm")
  expect tab.has_text(
    role(:alert),
    "A point is too far out. Its column and row can be from -31 to 31.",
  )
  expect tab.is_disabled("Update")
  tab.click("Redraw Arm, on Body")
  tab.click("Update")
  expect art_of(saved(tab), "Arm") == art_of(mine, "Arm")
    and art_of(saved(tab), "Tool").artist == "Eva"
}

// The small project, with a new drawing for the arm and for the tool.
fn redrawn_small() -> Project {
  var file = small_project()
  change_named(edit file, "Arm", art => art.grid = grid_of("55"))
  change_named(edit file, "Tool", art => art.grid = grid_of("1"))
  file
}

const with_new_tool = "-1,0 353.../333121"

test "an update can be made with the keys alone" {
  set_time_limit(120s)
  tab = open_small()
  tab.press_in("Project: Test", "enter")
  for key in ["down", "enter"] { tab.press(key) }
  expect tab.is_focused("Choose a file…")
  choose_file(tab, project_file.write(redrawn_small()))

  // The tree's second row, then the second way, and then past my part and the preview to a tick.
  for key in ["tab", "down", "enter", "tab", "right", "tab", "tab"] { tab.press(key) }
  expect tab.is_focused("What would change")
  for key in ["tab", "space", "tab", "tab", "tab", "enter"] { tab.press(key) }
  expect on_stage(tab) == with_new_tool and selected_name(tab) == "Arm"
  expect tab.is_focused("Project: Test")
}

test "it fits a phone either way up, even with the longest names, and works by touch" {
  set_time_limit(120s)
  (width, height) = each((320, 640), (740, 340))
  var mine = small_project(), file = redrawn_small()
  long = "W".repeat(40)
  change_named(edit mine, "Hat", art => art.name = long)
  change_named(edit file, "Hat", art => (art.name, art.artist) = (long, long))
  _ = file.rig.add(drawn(long, long, ".."), tip_of(tool))
  file.rig.add_pose(long, 0)
  file.title = long

  tab = Device { width, height, is_touch: true }.open(mine)
  for target in ["Project: Test", "Take parts from a file…"] { tab.tap(target) }
  choose_file(tab, project_file.write(file))
  for target in ["Add it", "Update one of my parts from it", "Redraw Arm, on Body"] {
    tab.tap(target)

    // Scrolling may put the next control in the same place, which would make it a double press.
    wait(1s)
    expect not tab.overflows_horizontally(css("dialog, .sides, .preview, .preview li"))
    box = tab.bounding_box(css("dialog"))
    expect box.x >= 0.0 and box.x + box.width <= F64(width)
    expect box.y >= 0.0 and box.y + box.height <= F64(height)
  }

  tab.tap("Update")
  expect on_stage(tab) == with_new_tool
}

test "the preview follows another tab, whose work is kept, and so are my ticks" {
  set_time_limit(120s)
  (tab, other) = (open_small(), open_tab("/"))
  begin_update(tab, redrawn_small(), "Arm")
  tab.click("Redraw Arm, on Body")
  click_all(other, [part_row("Hat"), "Delete this branch"])
  expect read_svg(tab, "#preview") == "-1,0 333.../333121"
  tab.click("Update")
  expect on_stage(other) == "-1,0 333.../333121"
}

test "another tab can delete what's listed, and the pose that's shown" {
  set_time_limit(120s)
  (tab, other) = (open_small(), open_tab("/"))
  tab.click("Point")
  begin_update(tab, redrawn_small(), "Arm")
  click_all(other, [part_row("Tool"), "Delete this branch"])
  expect tab.texts(css("#redrawings strong, #arrivals li")) == ["Arm", "Tool"]
  expect tab.texts(css("#arrivals li")) == ["Tool"]
  click_all(other, ["Point", "Add, rename or delete a pose", "Delete Point"])
  expect read_svg(tab, "#preview") == "-1,0 353.../333551"
  click_all(other, ["Project: Test", "Start an empty project", "Replace"])
  expect tab.is_visible("Choose the part of yours to update.") and tab.is_disabled("Update")
}

test "a change that this tab hadn't heard of is shown before anything is taken" {
  tab = open_small()
  begin_update(tab, redrawn_small(), "Tool")
  var newer = small_project()
  change_named(edit newer, "Tool", art => art.artist = "Eva")
  newer.remove_branch(hat)
  store_unheard(tab, newer)
  tab.click("Update")
  expect tab.texts(role(:alert)) == ["Another tab has just changed the project, so look again."]
  expect saved(tab) == newer and tab.texts(css("figcaption")) == ["Before: Eva", "After: Caio"]
  tab.click("Update")
  expect on_stage(tab) == "-1,0 333.../333121"
}

test "what I chose doesn't pass to the parts of a project that another tab opens" {
  set_time_limit(120s)
  (tab, other) = (open_small(), open_tab("/"))
  begin(tab, redrawn_small(), "Tool")
  tab.type("Hang it from", "Arm › tip")
  tab.click("Update one of my parts from it")
  tab.type("My part to update", "Hat, on Body")
  click_all(other, ["Project: Test", "Start from the sample", "Replace"])
  expect tab.is_visible("Choose the part of yours to update.") and tab.is_disabled("Update")
  tab.click("Add it")
  expect tab.value("Hang it from") == "none"
}

test "a mistyped grid goes if its part is redrawn from a file, and waits if that's unticked" {
  set_time_limit(120s)
  is_unticked = each(true, false)
  tab = open_small()
  tab.click(part_row("Arm"))
  paste_over_grid(tab, "1x")
  begin_update(tab, redrawn_small(), "Arm")
  if is_unticked { tab.click("Redraw Arm, on Body") }
  tab.click("Update")
  expect tab.value(characters) == if is_unticked { "1x" } else { "55" }
}
