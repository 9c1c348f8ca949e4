import test_tabs { BrowserTab, css, open_tab }
import ../page_helpers {
  at_rest, messages, on_stage, open_small, open_with, pointing, saved, small_project, store,
  store_unheard,
}
import ../project { Project }
import ../sample/sample

with test_tabs

fn choose(tab: BrowserTab, axis: Axis, item: Str) {
  tab.click("Add, rename or delete a {axis.name}")
  tab.click(item)
}

fn answer(tab: BrowserTab, name: Str) {
  tab.type("Name", name)
  tab.press("enter")
}

test "a new pose copies the one that's showing, and can be undone while it shows" {
  tab = open_small()
  choose(tab, :pose, "New pose…")
  answer(tab, "Jump")
  expect tab.texts(css(".choice[aria-pressed=true]")) == ["Jump", "Plain"]
  expect on_stage(tab) == at_rest
  tab.click("Undo")
  expect tab.texts(css(".strip-pose .choice")) == ["Rest", "Point"] and on_stage(tab) == pointing
}

test "a new costume copies the one that's showing, and no two share a name" {
  tab = open_small()
  tab.click("Party")
  choose(tab, :costume, "New costume…")
  answer(tab, "Party")
  expect on_stage(tab) == "-1,0 333.../333abd/.....e"
  choose(tab, :costume, "Rename Party 2…")
  answer(tab, "Festa")
  expect tab.texts(css(".strip-costume .choice")) == ["Plain", "Party", "Festa"]
}

test "poses and costumes can be deleted, down to the last" {
  tab = open_small()
  choose(tab, :pose, "Delete Rest")
  choose(tab, :costume, "Delete Plain")
  expect on_stage(tab) == "-1,0 333./333a/...b/..ed"
  tab.click("Add, rename or delete a pose")
  expect tab.is_disabled("Delete Point")
}

test "the pose or costume that's deleted is the one that's showing" {
  tab = open_small()
  tab.click("Point")
  tab.click("Party")
  choose(tab, :pose, "Delete Point")
  choose(tab, :costume, "Delete Party")
  expect tab.texts(css(".choice")) == ["Rest", "Plain"] and on_stage(tab) == at_rest
}

test "renaming keeps the picture, and can't give two variants the same line of credits" {
  tab = open_small()
  tab.click("Point")
  tab.click("Party")
  choose(tab, :pose, "Rename Point…")
  answer(tab, "Rest")
  choose(tab, :costume, "Rename Party…")
  answer(tab, "Plain")
  expect tab.texts(css(".choice")) == ["Rest", "Rest 2", "Plain", "Plain 2"]
  expect on_stage(tab) == "-1,0 333./333a/...b/..ed"
}

// Both lists have a third entry, so that a position that shifts is still in range.
fn three_by_three() -> Project {
  var project = small_project()
  project.rig.add_pose("Jump", 0)
  project.add_costume("Gala", 0)
  project
}

test "a new name goes to its own pose, though another tab deletes an earlier one" {
  tab = open_with(three_by_three())
  tab.click("Point")
  choose(tab, :pose, "Rename Point…")
  choose(open_tab("/"), :pose, "Delete Rest")
  answer(tab, "Aim")
  expect tab.texts(css(".strip-pose .choice")) == ["Aim", "Jump"]
}

test "undoing a deletion doesn't swap the pose that's being worked on" {
  tab = open_with(three_by_three())
  choose(tab, :pose, "Delete Rest")
  tab.click("Jump")
  tab.click("Undo")
  expect tab.texts(css(".choice[aria-pressed=true]")) == ["Jump", "Plain"]
}

type Job = rename | duplicate | delete

// The middle one is showing, and its menu or its form is open, when another tab deletes any of the
// three. The job has to be done to the one that it named, or else not at all.
test "a menu's job goes to the pose or costume that it named" {
  set_time_limit(120s)
  (axis, job) = (each(Axis.all), each(Job.all))
  tab = open_small()
  for gone in 0..3 {
    var expected = three_by_three()
    named = axis.names_in(expected)[1]
    store(tab, expected)
    tab.click(named)
    tab.click("Add, rename or delete a {axis.name}")
    if job == :rename { tab.click("Rename {named}…") }
    if job == :duplicate { tab.click("New {axis.name}…") }

    // An open menu would be redrawn, so a deletion is made just before the other tab's is heard.
    axis.remove(edit expected, gone)
    store(tab, expected, is_heard: job != :delete)
    if job == :delete { tab.click("Delete {named}") } else { answer(tab, "New") }

    if axis.names_in(expected).find(named) is some(position) {
      match job {
        :rename => axis.rename(edit expected, position, "New")
        :duplicate => axis.add(edit expected, "New", position)
        :delete => axis.remove(edit expected, position)
      }

      if job != :delete { expect tab.attribute("New", "aria-pressed") == "true" }
    }

    expect saved(tab) == expected
  }
}

fn sample_without_wave() -> Project {
  var project = sample.project()
  project.rig.remove_pose(1)
  project
}

test "the menu says that its pose has been deleted unheard, and the stage's buttons don't" {
  is_renaming = each(true, false)
  tab = open_tab("/")
  tab.click("Wave")
  if is_renaming { choose(tab, :pose, "Rename Wave…") }
  store_unheard(tab, sample_without_wave())
  if is_renaming { answer(tab, "Aceno") } else { tab.click("Flip left to right") }

  expect messages(tab)
    == if is_renaming { ["Another tab has renamed or deleted Wave."] } else { [] }
  expect tab.texts(css(".choice[aria-pressed=true]")) == ["Dance", "Cangaço"]
  expect saved(tab) == sample_without_wave() and tab.is_disabled("Undo")
}

test "a form finds a pose that was deleted, if it has come back unheard" {
  tab = open_tab("/")
  tab.click("Wave")
  choose(tab, :pose, "Rename Wave…")
  store(tab, sample_without_wave())
  store_unheard(tab, sample.project())
  answer(tab, "Aceno")
  expect saved(tab).rig.poses == ["Rest", "Aceno", "Dance", "Cartwheel"] and messages(tab) == []
}
