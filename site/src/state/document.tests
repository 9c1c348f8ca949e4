import test_tabs { BrowserTab, becomes_true, css, open_tab }
import ../fixtures { arm, body, drawn, grays }
import ../geometry { Point }
import ../page_helpers {
  at_rest, click_all, messages, on_stage, open_small, open_with, open_with_text, part_row, saved,
  small_project, store_unheard, stroke,
}
import ../parts { Anchor }
import ../project_file

with test_tabs

// It has no id left for a part, a point or a ramp, and can't go any further right.
fn open_at_every_limit() -> BrowserTab {
  var full = small_project()
  full.rig.move(body, :shift(Point(1_000_000, 0)), :every_pose)
  full.rig.change_art(arm, art => art.anchors[1_000_000] = Anchor { name: "last", at: Point {} })
  full.set_ramp(1_000_000, full.ramps[grays])
  open_with_text(project_file.write(full).replace(`"next_id":5`, `"next_id":1000000`))
}

table Attempt | topic: Str {
  add_part    | "Draw"
  add_point   | "Attach"
  add_ramp    | "Ramps"
  rehang      | "Attach"
}

fn Attempt.make(self, tab: BrowserTab) {
  match self {
    :add_part => {
      tab.click("New part")
      for field in ["Artist", "Name"] { tab.type(field, "Eva") }
      tab.click("Add")
    }
    :add_point => tab.click("Add a point")
    :add_ramp => tab.click("Add a ramp from this color")
    :rehang => tab.type("Hangs from", "Nothing (it stands by itself)")
  }
}

test "a change that's refused says just that, and leaves the page as it was" {
  set_time_limit(120s)
  attempt = each(Attempt.all)
  tab = open_at_every_limit()
  click_all(tab, [part_row("Arm"), attempt.topic])
  before = tab.screen()

  attempt.make(tab)
  expect messages(tab) == ["That change is out of range, so it wasn't made."]
  tab.click(css(".toast button"))
  expect becomes_true(2s, () => tab.screen() == before)
}

// A frozen tab hears nothing of what another saves.
fn sleep_through(tab: BrowserTab, newer: Project) {
  tab.hide()
  store_unheard(tab, newer)
  tab.show()
}

test "a tab that has slept downloads the newest project" {
  tab = open_small()
  var newer = small_project()
  _ = newer.rig.add(drawn("Cape", "Eva", "31"), none)
  sleep_through(tab, newer)
  click_all(tab, ["Project: Test", "Download the project"])
  expect project_file.read(tab.downloads()[0].text()) == newer
}

test "a tab that wakes shows just what a new one would, whatever it missed" {
  set_time_limit(120s)
  tab = open_small()
  screen = each("Workbench", "All variants")
  tab.click(screen)
  var newer = small_project()
  each(
    newer.remove_branch(arm),
    newer.rig.remove_pose(0),
    newer.remove_costume(0),
    newer.rig.change_art(body, art => art.artist = "Eva"),
  )
  sleep_through(tab, newer)

  fresh = open_tab("/")
  fresh.click(screen)
  expect tab.screen() == fresh.screen()
}

test "a name that's being typed outlasts a reload" {
  tab = open_small()
  tab.click("Attach")
  tab.type("Name of tip", "mão")
  tab.reload()
  tab.click("Attach")
  expect tab.count("Name of mão") == 1
}

test "the browser asks before leaving work that couldn't be saved" {
  tab = open_small()
  tab.set_storage_full(true)
  tab.click("Flip left to right")
  tab.click("Dismiss")
  tab.reload()
  expect tab.browser_messages() == ["Leave site?"]
}

test "leaving the page keeps the work or else asks first, and asks only then" {
  set_time_limit(120s)
  tab = open_small()
  tab.click("Attach")
  is_full = each(false, true)
  tab.set_storage_full(is_full)

  var made = small_project()
  if each(true, false) {
    tab.type("Row of tip", "0")
    made.rig.change_art(body, art => art.place(1, Point(3, 0)))
  } else {
    tab.click("Turn a quarter")
    made.rig.move(body, :turn, :one_pose(0))
  }

  each(tab.reload(), tab.visit("/?again"))
  is_kept = saved(tab) == made
  expect is_kept == not is_full
  expect tab.browser_messages().is_empty() == is_kept
}

test "neither mending the saved project nor waking is taken for another tab's change" {
  var older = small_project()
  older.rig.change_art(arm, art => art.artist = "ana")
  tab = open_with(older)
  stroke(tab, "#stage", [(2, 1), (2, 2)])
  tab.hide()
  tab.show()
  expect on_stage(tab) == "-1,0 353.../333.../...124/.....5"
  tab.click("Undo")
  expect on_stage(tab) == at_rest and tab.texts(css("#credits strong")) == ["Ana", "Caio", "Davi"]
}

test "a part that's added while the storage is full isn't taken for another tab's" {
  tab = open_small()
  tab.set_storage_full(true)
  Attempt.add_part.make(tab)
  tab.click("More width")
  expect tab.texts(css("hgroup h2, .stepper output")) == ["Eva", "10", "9"]
}

test "Undo keeps the last 200 steps, and each repeat of a held key is one" {
  set_time_limit(240s)
  tab = open_tab("/")
  tab.focus(css("#stage"))
  tab.key_down("right")
  for _ in 0..200 { tab.key_repeat("right") }
  tab.key_up("right")
  for _ in 0..200 {
    expect tab.is_enabled("Undo")
    tab.click("Undo")
  }

  tab.click("Attach")
  expect tab.is_disabled("Undo") and tab.texts(css("#stance")) == ["In Rest: 1 right."]
}
