import test_tabs { BrowserTab, css }
import ../fixtures { arm, body }
import ../page_helpers { click_all, open_small, open_with, saved, small_project, store }

with test_tabs

const ways_to_a_form: List<List<Text>> = [
  ["New part"],
  ["Change name or artist"],
  ["Add, rename or delete a pose", "New pose…"],
  ["Add, rename or delete a costume", "Rename Plain…"],
  ["Project: Test", "Rename…"],
]

test "every form keeps its typing as the window changes, and the layout follows once it's shut" {
  set_time_limit(120s)
  (from, to) = each((1180, 820), (820, 1180))
  tab = open_small()
  for steps in ways_to_a_form {
    tab.resize(from, 1000)
    click_all(tab, steps)
    tab.type("Name", "Saci")
    tab.resize(to, 1000)
    expect tab.count(css("dialog")) == 1 and tab.value("Name") == "Saci"

    tab.click("Cancel")
    expect tab.count(css(".below")) == if to < 1100 { 1 } else { 0 }
  }
}

// The last two leave the field with the value that it opened with.
type Handling = changed | untouched | typed_back | spaced

fn Handling.make(self, tab: BrowserTab, field: Str, changed: Str) {
  opened = tab.value(field)
  if self is :changed | :typed_back { tab.type(field, changed) }
  if self == :typed_back { tab.type(field, opened) }
  if self == :spaced { tab.type(field, "{opened} ") }
}

// The other tab renames Body, and gives it to Eva or else respells Ana, who also drew the arm.
test "a part's form changes just the fields that were changed in it" {
  set_time_limit(240s)
  (theirs, is_heard) = each(("Eva", true), ("Eva", false), ("ANA", true))
  var start = small_project()
  start.rig.change_art(arm, art => art.artist = "Ana")
  tab = open_with(start)
  for for_name in Handling.all {
    for for_artist in Handling.all {
      store(tab, start)
      tab.click("Change name or artist")
      var expected = copy start
      _ = expected.rig.relabel(body, "Corpo", theirs)
      store(tab, expected, is_heard: is_heard)

      for_artist.make(tab, "Artist", "Zé")
      for_name.make(tab, "Name", "Saci")
      tab.press_in("Name", "enter")
      if for_name == :changed { expected.rig.change_art(body, art => art.name = "Saci") }
      if for_artist == :changed { expected.rig.change_art(body, art => art.artist = "Zé") }
      expect saved(tab) == expected and tab.count(css("dialog, .toast")) == 0
    }
  }
}

test "a form of one name changes nothing unless that name was changed in it" {
  set_time_limit(240s)
  steps = each(
    ["Project: Test", "Rename…"],
    ["Add, rename or delete a pose", "Rename Rest…"],
    ["Add, rename or delete a costume", "Rename Plain…"],
  )

  var newer = small_project()
  newer.title = "Festa"
  newer.rig.rename_pose(0, "Calma")
  newer.rename_costume(0, "Simples")
  tab = open_small()
  for handling in Handling.all.filter(it => it != :changed) {
    for is_heard in [true, false] {
      store(tab, small_project())
      click_all(tab, steps)
      store(tab, newer, is_heard: is_heard)
      handling.make(tab, "Name", "Saci")
      tab.click("Save")
      expect saved(tab) == newer and tab.count(css("dialog, .toast")) == 0
      expect tab.is_visible("Project: Festa")
    }
  }
}
