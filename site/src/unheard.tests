// Uses each control just after a save that its tab hasn't heard of.
import colors
import test_tabs { BrowserTab, css }
import ./fixtures { arm, body, hat, reds, tool }
import ./geometry { Point }
import ./page_helpers {
  characters, click_all, open_small, open_with, part_row, paste_over_grid, saved, small_project,
  store, store_unheard,
}
import ./parts { Anchor }
import ./project { Project }
import ./project_file
import ./ramp { Ramp }
import ./sample/sample
import ./sample_helpers { grid_of, part_named, ramp_named }
import ./window_helpers { Device, mouse, on_screen }

with test_tabs

test "a button for a part that has been deleted catches up, and changes nothing" {
  set_time_limit(120s)
  button = each(
    "Flip left to right",
    "Flip top to bottom",
    "Turn a quarter",
    "Snap to its attachment point",
    "Draw behind its parent",
    "More width",
  )

  var newer = sample.project()
  tab = open_with(newer)
  tab.click(part_row("Stars"))
  newer.remove_branch(part_named(newer, "Stars"))
  store_unheard(tab, newer)
  tab.click(button)
  expect saved(tab) == newer and tab.count(part_row("Stars")) == 0
  expect tab.count(css(".toast, [role=alert]")) == 0
}

// Tool is selected, in Point and Party. Nothing hangs from its tip, and Spare isn't in use.
fn start() -> Project {
  var project = small_project()
  project.set_worn(hat, 1, true)
  project.rig.move(tool, :shift(Point(0, 1)), :one_pose(1))
  project.rig.add_pose("Jump", 0)
  project.add_costume("Gala", 0)
  _ = project.add_ramp(Ramp.around("Spare", colors.rgb(0, 128, 0)))
  project
}

type Loss = part | point | ramp | pose | costume

// With `is_replaced`, something else takes its id or its place.
fn Loss.of_start(self, is_replaced: Bool) -> Project {
  var project = start()
  match self {
    :part if is_replaced => project.rig.change_art(tool, art => art.name = "Fan")
    :part => project.remove_branch(tool)
    :point => project.rig.change_art(tool, art => {
      art.anchors.clear()
      if is_replaced { _ = art.add_anchor(Anchor { name: "end", at: Point {} }) }
    })
    :ramp => {
      project.remove_ramp(ramp_named(project, "Spare"))
      if is_replaced {
        _ = project.add_ramp(Ramp.around("Moss", colors.rgb(0, 90, 0)))
      }
    }
    :pose => {
      project.rig.remove_pose(1)
      if not is_replaced { project.rig.remove_pose(1) }
    }
    :costume => {
      project.remove_costume(1)
      if not is_replaced { project.remove_costume(1) }
    }
  }

  project
}

// `needs` is what the control acts on.
table Control   | topic: Str | needs: List<Loss> {
  flip          | "Draw"     | [:part, :pose]
  flip_in_place | "Draw"     | [:part, :pose, :costume]
  turn          | "Draw"     | [:part, :pose]
  behind        | "Draw"     | [:part, :pose]
  snap          | "Draw"     | [:part, :pose]
  nudge         | "Draw"     | [:part, :pose]
  drag          | "Draw"     | [:part, :pose]
  resize        | "Draw"     | [:part]
  stroke        | "Draw"     | [:part]
  paste         | "Draw"     | [:part]
  mistype       | "Draw"     | [:part]
  relabel       | "Draw"     | [:part]
  delete        | "Draw"     | [:part]
  add_child     | "Draw"     | [:part, :point, :costume]
  drop_it       | "Draw"     | [:part]
  drop_on_it    | "Draw"     | [:part]
  hang_it       | "Attach"   | [:part]
  hang_from_it  | "Attach"   | [:part, :point]
  add_point     | "Attach"   | [:part]
  remove_point  | "Attach"   | [:part, :point]
  place_point   | "Attach"   | [:part, :point]
  type_row      | "Attach"   | [:part, :point]
  own_ramp      | "Dress"    | [:part, :ramp]
  swap_ramp     | "Dress"    | [:part, :ramp, :costume]
  leave_off     | "Dress"    | [:part, :costume]
  name_ramp     | "Ramps"    | [:ramp]
  remove_ramp   | "Ramps"    | [:ramp]
  add_ramp      | "Ramps"    | []
}

fn Control.use_in(self, tab: BrowserTab) {
  match self {
    :flip => tab.click("Flip left to right")
    :flip_in_place => tab.click("Flip left to right in place")
    :turn => tab.click("Turn a quarter")
    :behind => tab.click("Draw behind its parent")
    :snap => tab.click("Snap to its attachment point")
    :nudge => tab.press_in(css("#stage"), "left")
    :drag => mouse.drag(tab, "#stage", Point(2, 4), Point(4, 4))
    :resize => tab.click("Less height")
    :stroke => mouse.drag(tab, "#drawing", Point(0, 0), Point(0, 1))
    :paste => paste_over_grid(tab, "12")
    :mistype => paste_over_grid(tab, "1x")
    :relabel => {
      tab.click("Change name or artist")
      tab.type("Name", "Stick")
      tab.press("enter")
    }
    :delete => tab.click("Delete this branch")
    :add_child => {
      click_all(tab, ["New part", "Wear it only in Party"])
      for field in ["Artist", "Name"] { tab.type(field, "Eva") }
      tab.press("enter")
    }
    :drop_it => tab.drag(part_row("Tool"), part_row("Hat"))
    :drop_on_it => tab.drag(part_row("Hat"), part_row("Tool"))
    :hang_it => tab.type("Hangs from", "Hat › tip")
    :hang_from_it => {
      tab.click(part_row("Hat"))
      tab.type("Hangs from", "Tool › tip")
    }
    :add_point => tab.click("Add a point")
    :remove_point => tab.click("Remove tip")
    :place_point => mouse.drag(tab, "#points", Point(0, 1), Point(0, 1))
    :type_row => {
      tab.type("Row of tip", "5")
      tab.press("enter")
    }
    :own_ramp => tab.type("Ramp for this branch", "Spare")
    :swap_ramp => tab.type("Ramp in Party", "Spare")
    :leave_off => tab.click("Worn in Party")
    :name_ramp => {
      tab.type("Name of Spare", "Lime")
      tab.press("enter")
    }
    :remove_ramp => tab.click("Remove Spare")
    :add_ramp => tab.click("Add a ramp from this color")
  }
}

fn go_to_start(tab: BrowserTab, topic: Str) {
  tab.store(:local, "project.id_uses", none)
  store(tab, start())
  click_all(tab, ["Point", "Party", part_row("Tool"), topic])
}

test "no control changes anything once what it acts on has gone, or has been replaced" {
  set_time_limit(240s)
  control = each(Control.all.filter(it => not it.needs.is_empty()))
  tab = open_small()
  for loss in control.needs {
    for is_replaced in [false, true] {
      go_to_start(tab, control.topic)
      newer = loss.of_start(is_replaced)
      store_unheard(tab, newer)
      if loss == :part and is_replaced {
        tab.store(:local, "project.id_uses", "\{\"counts\":[[{tool},1]]\}", is_heard: false)
      }

      control.use_in(tab)
      expect (loss, is_replaced, saved(tab)) == (loss, is_replaced, newer)
      expect tab.is_disabled("Undo") and tab.count(css("dialog, .toast, [role=alert]")) == 0

      // If the tab has caught up, waking it shows nothing new.
      shown = tab.screen()
      tab.hide()
      tab.show()
      expect tab.screen() == shown
    }
  }
}

// This shifts the pose and the costume in their lists, reframes the stage, and takes the names that
// a new point and a new ramp would have had.
fn with_the_rest_changed() -> Project {
  var project = start()
  project.rig.remove_pose(0)
  project.remove_costume(0)
  project.rig.move(hat, :shift(Point(-30, 0)), :every_pose)
  project.rig.change_art(tool, art => _ = art.add_anchor(Anchor { name: "point", at: Point {} }))
  _ = project.add_ramp(Ramp("New ramp", project.ramps[reds].shades))
  project
}

test "over a save that leaves what it acts on, a control does just what it would if it had heard" {
  set_time_limit(120s)
  control = each(Control.all.filter(it => it != :mistype))
  newer = with_the_rest_changed()
  tab = open_small()
  results = [true, false].map(is_heard => {
    go_to_start(tab, control.topic)
    store(tab, newer, is_heard: is_heard)
    control.use_in(tab)
    saved(tab)
  })

  expect results[0] != newer and results[1] == results[0]
}

test "no control takes back what another tab did to the same part" {
  set_time_limit(120s)
  (control, rows) =
    each((Control.resize, "123\n123"), (:paste, "123\n123\n123"), (:behind, "123\n123\n123"))
  tab = open_small()
  go_to_start(tab, control.topic)
  var newer = start()
  newer.rig.change_art(tool, art => art.grid = grid_of("123\n123\n123"))
  newer.rig.set_behind(tool, true, :one_pose(1))
  store_unheard(tab, newer)
  control.use_in(tab)
  newer.rig.change_art(tool, art => art.grid = grid_of(rows))
  expect saved(tab) == newer and tab.value(characters) == rows
}

// In one column, the tree is above the small picture, and loses two rows at the press.
test "a click places a point where it was aimed, though catching up shifts the page" {
  device = Device { width: 440, height: 3200, is_touch: false }
  var newer = small_project()
  tab = device.open(newer)
  tab.click("Attach")
  newer.remove_branch(arm)
  store_unheard(tab, newer)
  (x, y) = on_screen(tab, "#points", Point(0, 0))
  device.press(tab, (x, y))
  device.move(tab, (x + 1.0, y))
  device.lift(tab)
  newer.rig.change_art(body, art => art.place(1, Point(0, 0)))
  expect saved(tab) == newer
}
