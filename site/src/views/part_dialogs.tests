import test_tabs { BrowserTab, css, open_tab, role }
import ../page_helpers {
  at_rest, click_all, messages, on_stage, open_small, open_with, part_row, saved, tree_rows,
}
import ../project { Project }
import ../sample/sample
import ../sample_helpers { change_named }

with test_tabs

fn fill_in(tab: BrowserTab, name: Str, artist: Str) {
  tab.type("Artist", artist)
  tab.type("Name", name)
}

test "a new part hangs from the selected one, and can belong to one costume" {
  tab = open_small()
  tab.click(part_row("Tool"))
  tab.click("New part")
  fill_in(tab, " Ball ", "Eva")
  tab.click("Wear it only in Plain")
  tab.click("Add")
  expect tree_rows(tab) == ["Body", "-Arm", "--Tool", "---Ball", "-Hat"]
  expect tab.texts(css("hgroup")) == ["Ball by Eva"]
  expect tab.texts(css("#credits li"))[0] == "Eva Ball 21 px"
  tab.click("Party")
  expect not tab.has_text(css("#credits"), "Eva")
}

test "a part needs a name and an artist, and a canceled form adds nothing" {
  tab = open_with(Project.blank())
  tab.click("New part")
  fill_in(tab, "Ball", "  ")
  expect tab.is_disabled("Add")
  tab.press("enter")
  tab.click("Cancel")
  expect tree_rows(tab) == []

  tab.click("New part")
  expect tab.value("Name") == ""
  fill_in(tab, "Ball", "Eva")
  tab.press("enter")
  expect tree_rows(tab) == ["Ball"]
}

test "an artist is credited once, however their name is typed" {
  tab = open_small()
  tab.click(part_row("Arm"))
  tab.click("Change name or artist")
  fill_in(tab, "Wing", "BIA")
  tab.click("Save")
  expect tab.texts(css("hgroup")) == ["Wing by BIA"] and tab.count(css(".toast")) == 0

  tab.click("Change name or artist")
  tab.type("Artist", "an")
  expect tab.texts(role(:option)) == ["Ana"]
  fill_in(tab, "Wing", " aNA")
  tab.click("Save")
  expect tab.texts(css("#credits li")) == ["Ana Body, Wing 7 px", "Caio Tool 2 px", "Davi Hat 1 px"]
}

test "a double click deletes just one branch, and Undo brings it back" {
  tab = open_small()
  tab.click(part_row("Arm"))
  tab.double_click("Delete this branch")
  expect tree_rows(tab) == ["Body", "-Hat"]
  expect tab.is_visible("Deleted Arm and 1 part under it. You can undo that.")
  tab.click("Undo")
  expect on_stage(tab) == at_rest
}

test "a new part whose parent another tab has deleted stands by itself" {
  tab = open_small()
  tab.click("New part")
  fill_in(tab, "Ball", "Eva")
  open_tab("/").click("Delete this branch")
  tab.click("Add")
  expect tree_rows(tab) == ["Ball"]
}

test "a new part's artist is credited once, and a name with a comma is copied as one name" {
  tab = open_small()
  tab.click("Change name or artist")
  fill_in(tab, "Body", "Silva, Ana")
  tab.click("Save")
  tab.click(part_row("Tool"))
  tab.click("New part")
  fill_in(tab, "Ball", "SILVA,  ana")
  tab.click("Add")
  tab.click("Copy these credits")
  expect tab.copied() == `Plain, Rest: "Silva, Ana", Bia, Davi`
}

test "a part for one costume is worn in the one that's showing" {
  tab = open_small()
  tab.click("Party")
  tab.click("New part")
  fill_in(tab, "Ball", "Eva")
  tab.click("Wear it only in Party")
  tab.click("Add")
  expect tab.has_text(css("#credits"), "Eva")
  tab.click("Plain")
  expect on_stage(tab) == at_rest and not tab.has_text(css("#credits"), "Eva")
}

test "a pasted name with a character that can't be seen is still the same artist" {
  tab = open_small()
  tab.click(part_row("Arm"))
  tab.click("Change name or artist")
  fill_in(tab, "Arm", "\u{200b}")
  expect tab.is_disabled("Save")
  fill_in(tab, "Arm", "\u{202a}Ana\u{202c}")
  tab.click("Save")
  expect tab.texts(css("#credits strong")) == ["Ana", "Caio", "Davi"]
}

test "a half-filled form outlasts the turning of a tablet" {
  tab = open_small()
  tab.resize(1180, 820)
  tab.click("New part")
  fill_in(tab, "Ball", "Eva")
  tab.resize(820, 1180)
  expect tab.count(css("dialog")) == 1
  tab.click("Add")
  expect tab.texts(css("hgroup")) == ["Ball by Eva"]
}

fn artists_of(tab: BrowserTab, parts: [Str]) -> List<Text> {
  parts.map(part => {
    tab.click(part_row(part))
    tab.texts(css("hgroup p"))[0]
  })
}

test "another spelling of a part's own artist reaches all their parts, in one step" {
  set_time_limit(120s)
  others = ["Belt", "Left leg", "Right leg", "Left sleeve", "Right sleeve"]
  tab = open_tab("/")
  (picture, credits) = (on_stage(tab), tab.texts(css("#credits li")))
  tab.click("Change name or artist")
  tab.type("Name", "Tronco")
  tab.type("Artist", "IARA NUNES")
  each(tab.click("Save"), tab.press("enter"))
  expect messages(tab) == ["The artist is now spelled IARA NUNES on 5 other parts too."]
  expect artists_of(tab, ["Tronco"] + others).all(it => it == "by IARA NUNES")
  hers = "IARA NUNES Belt, Left leg, Left sleeve, Right leg, Right sleeve, Tronco 123 px"
  expect tab.texts(css("#credits li")) == credits[..1] + [hers] + credits[2..]
  expect on_stage(tab) == picture

  tab.click("Undo")
  expect artists_of(tab, ["Torso"] + others).all(it => it == "by Iara Nunes")
  expect tab.is_disabled("Undo")
}

test "a part that's given to another artist takes their spelling, and no other part changes" {
  tab = open_tab("/")
  click_all(tab, [part_row("Belt"), "Change name or artist"])
  tab.type("Artist", "joão pena")
  tab.press("enter")
  expect tab.texts(css("hgroup")) == ["Belt by João Pena"] and tab.count(css(".toast")) == 0

  var expected = sample.project()
  belt = expected.rig.parts.filter((_, part) => part.art.name == "Belt").key_at(0)
  expected.rig.change_art(belt, art => art.artist = "João Pena")
  expect saved(tab) == expected
}

fn relabel(tab: BrowserTab, field: Str, text: Str) {
  tab.click("Change name or artist")
  tab.type(field, text)
  tab.press("enter")
}

test "a new name and a new artist, from two tabs, are both kept" {
  set_time_limit(120s)
  edits = [("Name", "Tronco"), ("Artist", "Bia")]
  first = each(0, 1)
  mine = edits[first]
  theirs = edits[1 - first]
  tab = open_tab("/")
  tab.click("Change name or artist")
  relabel(open_tab("/"), theirs.0, theirs.1)
  tab.type(mine.0, mine.1)
  tab.press("enter")

  var expected = sample.project()
  change_named(edit expected, "Torso", art => (art.name, art.artist) = ("Tronco", "Bia"))
  expect saved(tab) == expected and tab.texts(css("hgroup")) == ["Tronco by Bia"]
}

test "a straight and a curled apostrophe make two artists" {
  set_time_limit(120s)
  tab = open_tab("/")
  tab.click(part_row("Head"))
  relabel(tab, "Artist", "Bia D'Ávila")
  tab.click(part_row("Hair"))
  relabel(tab, "Artist", "Bia D’Ávila")
  hers = css(".credit", showing: "vila")
  expect tab.texts(hers) == ["Bia D'Ávila Head 82 px", "Bia D’Ávila Hair 26 px"]
  relabel(tab, "Artist", "bia d'ávila")
  expect tab.texts(hers) == ["Bia D'Ávila Hair, Head 108 px"]
}
