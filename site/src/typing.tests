// Types in any field, leaves it in any way, and compares each step of Undo with a plain model.
import test_tabs { BrowserTab, css }
import ./fixtures { arm, body, hat, reds }
import ./geometry { Point }
import ./page_helpers {
  aim, at_rest, click_all, hold, on_stage, open_small, part_row, saved, selected_name,
  small_project, store, stroke,
}
import ./parts { AnchorId }
import ./picture { compose }
import ./project { Project, Variant }
import ./project_file
import ./ramp { Ramp }
import ./window_helpers { Device, finger, mouse, on_screen }

with test_tabs

// Body is selected, and a click on the small picture places its only point.
const tip: AnchorId? = 1

// The numbers are large enough to change how both pictures are framed.
table Typing   | topic: Str | field: Str      | text: Str {
  name         | "Attach"   | "Name of tip"   | " mão  nova"
  blank_name   | "Attach"   | "Name of tip"   | " "
  column       | "Attach"   | "Column of tip" | "31"
  inner_column | "Attach"   | "Column of tip" | "0"
  refused_row  | "Attach"   | "Row of tip"    | "32"
  pivot_row    | "Attach"   | "Row of pivot"  | "-9"
  taken_name   | "Ramps"    | "Name of Reds"  | "blues"
}

// The project as Enter would leave it.
fn Typing.entered(self) -> Project {
  var project = small_project()
  match self {
    :name => project.rig.change_art(body, art => art.anchors[1].name = "mão nova")
    :column => project.rig.change_art(body, art => art.place(tip, Point(31, 1)))
    :inner_column => project.rig.change_art(body, art => art.place(tip, Point(0, 1)))
    :pivot_row => project.rig.change_art(body, art => art.pivot = Point(1, -9))
    :taken_name => project.set_ramp(reds, Ramp("blues 2", project.ramps[reds].shades))
    :blank_name | :refused_row => {}
  }

  project
}

fn Typing.make(self, tab: BrowserTab) {
  tab.click(part_row("Body"))
  tab.click(@topic)
  if @topic == "Attach" { tab.click("Place tip") }
  tab.type(@field, @text)
}

// Undo has to go back through these, and then to the start. One that changed nothing is no step.
fn expect_steps(tab: BrowserTab, newest_first: [Project]) {
  for index, project in newest_first {
    expect saved(tab) == project
    if project != (newest_first.get(index + 1) else small_project()) { tab.click("Undo") }
  }

  expect saved(tab) == small_project() and tab.is_disabled("Undo")
}

// Both pictures have these pixels. On the stage, Hat is at 0, 0, Body at 1, 0 and Arm at 3, 1. In
// the small picture, 0, 0 is free, the pivot is at 1, 0 and the tip at 3, 1.
table Gesture  | start: Point | end: Point  | device: Device | is_called_off: Bool {
  click        | Point(0, 0)  | Point(0, 0) | mouse          | false
  far_click    | Point(3, 1)  | Point(3, 1) | mouse          | false
  drag         | Point(1, 0)  | Point(2, 1) | mouse          | false
  escaped_drag | Point(0, 0)  | Point(2, 0) | mouse          | true
  tap          | Point(1, 0)  | Point(1, 0) | finger         | false
  swipe        | Point(3, 1)  | Point(2, 0) | finger         | false
}

// A hand goes by the screen, and not by how the picture is framed once it has pressed. It also
// shakes a little, even in a click.
fn Gesture.make(self, tab: BrowserTab, picture: Str) {
  (x, y) = on_screen(tab, picture, @start)
  (end_x, end_y) = on_screen(tab, picture, @end)
  @device.press(tab, (x, y))
  @device.move(tab, (end_x + 1.0, end_y))
  if @is_called_off { tab.press("escape") }
  @device.lift(tab)
}

test "the stage keeps the typing, and takes the part that was showing" {
  set_time_limit(120s)
  typing = each(Typing.all)
  showing = compose(small_project(), Variant { pose: 0, costume: 0 })
  tab = open_small()
  for gesture in Gesture.all {
    typing.make(tab)
    gesture.make(tab, "#stage")

    taken = showing.visible[gesture.start].part
    var posed = typing.entered()
    if not gesture.is_called_off {
      posed.rig.move(taken, :shift(gesture.end.minus(gesture.start)), :one_pose(0))
    }

    expect selected_name(tab) == posed.rig.name_of(taken)
    expect_steps(tab, [posed, typing.entered()])
  }
}

test "the small picture keeps the typing, and places a point where it's told" {
  set_time_limit(120s)
  typing = each(Typing.all.filter(it => it.topic == "Attach"))
  tab = open_small()
  for gesture in Gesture.all {
    typing.make(tab)
    gesture.make(tab, "#points")

    // A click on the pivot only chooses it.
    is_on_pivot = gesture.start == Point(1, 0)
    point = if is_on_pivot { none } else { tip }
    var placed = typing.entered()
    if not gesture.is_called_off and not (is_on_pivot and gesture.end == gesture.start) {
      placed.rig.change_art(body, art => art.place(point, gesture.end))
    }

    expect tab.is_checked("Place pivot") == is_on_pivot
    expect_steps(tab, [placed, typing.entered()])
  }
}

test "typing is kept however else its field is left" {
  set_time_limit(120s)
  typing = each(Typing.column, :taken_name)
  tab = open_small()
  typing.make(tab)

  // Narrowing the window lays the page out afresh, which takes the field away.
  each(tab.press("tab"), tab.click(part_row("Arm")), tab.tap("Draw"), tab.resize(600, 800))
  expect_steps(tab, [typing.entered()])
}

test "a costume's picture is picked, though the typing hides the pixel that was pressed" {
  tab = open_small()
  click_all(tab, ["Party", "Attach"])
  tab.type("Row of tip", "0")
  tab.type("Column of tip", "-1")
  stroke(tab, ".strip-costume .choice:first-child svg", [(4, 0)])
  expect tab.texts(css(".choice[aria-pressed=true]")) == ["Rest", "Plain"]
  expect on_stage(tab) == "-2,0 1253/.353"
}

test "a click places a point where it was aimed, though the typing lengthens the checks" {
  device = Device { width: 440, height: 3200, is_touch: false }
  tab = device.open()
  tab.click("Attach")
  tab.type("Row of waist", "20")
  (x, y) = on_screen(tab, "#points", Point(3, 5))
  device.press(tab, (x, y))
  expect on_screen(tab, "#points", Point(3, 5)) == (x, y)
  device.move(tab, (x + 1.0, y))
  device.lift(tab)
  expect ["Column of neck", "Row of neck", "Row of waist"].map(it => tab.value(it))
    == ["3", "5", "20"]
}

// A test can't hold a color picker open, so this sends the late change as Chromium does.
test "a color picker that reports just after the press doesn't spoil the drag" {
  tab = open_small()
  tab.click("Ramps")
  tab.type("Grays shade 5", "#000032")
  hold(tab, "#stage", [(1, 0)])
  tab.fire_event("Grays shade 5", "change")
  aim(tab, "#stage", 2, 0)
  tab.pointer_up()
  expect on_stage(tab) == "0,0 242.../222v13/.....4"
}

test "typing outlasts another tab's change, unless that removes its point" {
  tab = open_small()
  Typing.name.make(tab)
  var newer = small_project()
  newer.remove_branch(arm)
  is_point_kept = each(true, false)
  if not is_point_kept { newer.rig.change_art(body, art => art.anchors.clear()) }
  store(tab, newer, is_heard: each(true, false))
  stroke(tab, "#stage", [(0, 0), (0, -1)])

  if is_point_kept {
    newer.rig.change_art(body, art => art.anchors[1].name = "mão nova")
  }

  newer.rig.move(hat, :shift(Point(0, -1)), :one_pose(0))
  expect saved(tab) == newer
}

test "typing follows a point that's renamed in view, but not one that's renamed unheard" {
  tab = open_small()
  Typing.inner_column.make(tab)
  var newer = small_project()
  newer.rig.change_art(body, art => art.anchors[1].name = "hand")
  is_heard = each(true, false)
  store(tab, newer, is_heard: is_heard)
  tab.press("enter")

  if is_heard {
    newer.rig.change_art(body, art => art.place(tip, Point(0, 1)))
  }

  expect saved(tab) == newer
}

test "typing never passes to a part that has taken over its part's id" {
  tab = open_small()
  Typing.inner_column.make(tab)
  tab.store(:local, "project.id_uses", "\{\"counts\":[[{body},1]]\}", is_heard: each(true, false))
  tab.press("enter")
  expect saved(tab) == small_project() and tab.value("Column of tip") == "3"
}

test "typing that's saved in the middle of a drag is kept, and calls the drag off" {
  tab = open_small()
  tab.click("Attach")
  hold(tab, "#stage", [(1, 0), (2, 0)])
  expect on_stage(tab) != at_rest
  for key in ["ctrl+a", "0", "enter"] { tab.press_in("Column of tip", key) }
  tab.pointer_up()
  expect_steps(tab, [Typing.inner_column.entered()])
}
