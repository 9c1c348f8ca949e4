// Holds the pictures still under a hand, in windows of every shape.
import test_tabs { BrowserTab, css, role, wait }
import ../fixtures { drawn, tip_of }
import ../geometry { Point }
import ../page_helpers {
  characters, click_all, part_row, paste_over_grid, saved, saved_text, selected_name, store_text,
}
import ../picture { compose }
import ../project { Project, Variant }
import ../sample/sample
import ../sample_helpers { art_of, part_named, point_named }
import ../window_helpers { Device, devices, on_screen, scroll_page, scrolled, usual_devices }

with test_tabs

// The highest pixel of a part that shows on the stage.
fn top_of(project: Project, name: Str) -> Point {
  showing = compose(project, Variant { pose: 0, costume: 0 }).visible
  places = showing.filter((_, pixel) => pixel.part == part_named(project, name)).keys()
  places.min_by(at => (at.y, at.x)) else panic("that part is hidden")
}

test "a first visit opens at the top, where a part is dragged and another is picked" {
  set_time_limit(120s)
  device = each(usual_devices)
  tab = device.open()
  expect scrolled(tab) == 0.0

  var expected = sample.project()
  crown = top_of(expected, "Leather hat")
  device.drag(tab, "#stage", crown, crown.plus(Point(2, 0)))
  expected.rig.move(part_named(expected, "Leather hat"), :shift(Point(2, 0)), :one_pose(0))
  expect selected_name(tab) == "Leather hat" and saved(tab) == expected and scrolled(tab) == 0.0

  device.drag(tab, "#stage", top_of(expected, "Face"), top_of(expected, "Face"))
  expect selected_name(tab) == "Face" and saved(tab) == expected and scrolled(tab) == 0.0
}

// The picture has to stay where it is, at the press, on the way and afterward.
fn drag_steadily(tab: BrowserTab, device: Device, picture: Str, from: Point, to: Point) {
  box = tab.bounding_box(css(picture))
  (start, end) = (on_screen(tab, picture, from), on_screen(tab, picture, to))
  device.press(tab, start)
  expect tab.bounding_box(css(picture)) == box
  device.move(tab, end)
  expect tab.bounding_box(css(picture)) == box
  device.lift(tab)
  wait(1s)
  expect tab.bounding_box(css(picture)) == box
}

// The tree is too long to be drawn whole. Post is its first row, and Pebble, with a far smaller
// grid, is its last.
fn long_project() -> Project {
  var project = Project.blank()
  _ = project.rig.add(drawn("Post", "Ana", "1\n".repeat(20)), none)
  for _ in 0..80 { _ = project.rig.add(drawn("Spare", "Ana", "."), none) }
  pebble = project.rig.add(drawn("Pebble", "Bia", "5"), none)
  project.rig.move(pebble, :shift(Point(4, 19)), :every_pose)
  project
}

fn is_in_tree(tab: BrowserTab, row: Str) -> Bool {
  (box, tree) = (tab.bounding_box(row), tab.bounding_box(role_tree))
  tree.y - 1.0 <= box.y and box.y + box.height <= tree.y + tree.height + 1.0
}

const role_tree = css("[role=tree]")

// In the tallest window, the stage still shows when the page is scrolled to its end.
test "a part that's dragged ends where it was aimed, however far the page is scrolled" {
  set_time_limit(240s)
  device = each(devices([(360, 740), (740, 360), (1099, 800), (1100, 500), (900, 2000)]))
  var expected = long_project()
  tab = device.open(expected)
  expect scrolled(tab) == 0.0

  // The focus stays here for as long as a finger only drags.
  tab.focus(role_tree)
  var column = 0
  for is_far in [false, true] {
    for (name, x) in [("Pebble", 4), ("Post", 0)] {
      at = Point(column + x, 19)
      scroll_page(tab, 0.0)
      if is_far {
        scroll_page(tab, on_screen(tab, "#stage", at).1.floor() - 30.0)
      }

      drag_steadily(tab, device, "#stage", at, at.plus(Point(1, 0)))
      expected.rig.move(part_named(expected, name), :shift(Point(1, 0)), :one_pose(0))
      expect saved(tab) == expected and is_in_tree(tab, part_row(name))
    }

    column += 1
  }
}

test "picking a part opens its closed branch, and leaves the page where it is" {
  set_time_limit(120s)
  device = each(devices([(390, 844)]))
  tab = device.open()
  tab.press_in(role_tree, "left")
  expect tab.count(part_row("Stars")) == 0
  scroll_page(tab, 40.0)
  star = top_of(sample.project(), "Stars")
  drag_steadily(tab, device, "#stage", star, star)
  expect selected_name(tab) == "Stars" and is_in_tree(tab, part_row("Stars"))
}

test "the tree's keys keep its row in the window" {
  set_time_limit(120s)
  (width, height) = each((390, 844), (1024, 768), (1400, 500))
  tab = Device { width, height, is_touch: false }.open()
  tab.focus(role_tree)
  for (key, name) in [
    ("end", "Crown"), ("enter", "Crown"), ("alt+shift+up", "Crown"), ("home", "Torso"),
  ] {
    if key != "enter" { scroll_page(tab, 0.0) }
    tab.press(key)
    row = tab.bounding_box(part_row(name))
    expect is_in_tree(tab, part_row(name)) and 0.0 <= row.y and row.y + row.height <= F64(height)
  }
}

test "a link in Checks selects its part, and a phone scrolls to that row" {
  set_time_limit(120s)
  device = each(devices([(390, 844)]))
  tab = device.open()
  link = css("#checks .link", text: "Flower")
  if device.is_touch { tab.tap(link) } else { tab.click(link) }
  row = tab.bounding_box(part_row("Flower"))
  expect selected_name(tab) == "Flower" and saved_text(tab) is none
  expect is_in_tree(tab, part_row("Flower")) and 0.0 <= row.y and row.y + row.height <= 844.0
}

test "the stage is in view on coming back to the workbench, and on turning a tablet" {
  set_time_limit(120s)
  tab = Device { width: 1180, height: 820, is_touch: false }.open()
  tab.click(part_row("Stars"))
  tab.resize(820, 1180)
  expect scrolled(tab) == 0.0
  click_all(tab, ["All variants", "Workbench"])
  expect scrolled(tab) == 0.0 and is_in_tree(tab, part_row("Stars"))
}

// Scrolls down from the top of the page, just until this shows.
fn scroll_until(tab: BrowserTab, device: Device, target: Str) {
  scroll_page(tab, 0.0)
  box = tab.bounding_box(target)
  scroll_page(tab, max(0.0, (box.y + box.height).ceil() - F64(device.height)))
}

test "a straight stroke stays straight, though its artist joins the credits" {
  set_time_limit(120s)
  device = each(usual_devices)
  tab = device.open()
  tab.click(part_row("Flower"))
  var rows = List.filled(16, ".".repeat(16))
  paste_over_grid(tab, rows.join("\n"))
  scroll_until(tab, device, css(".inks"))
  expect not tab.has_text(css("#credits"), "Cecília Sato")

  drag_steadily(tab, device, "#drawing", Point(0, 10), Point(15, 10))
  rows[10] = "5".repeat(16)
  expect tab.value(characters) == rows.join("\n") and tab.has_text(css("#credits"), "Cecília Sato")
}

fn drag_point_down(device: Device, part: Str, point: Str, from: Point) {
  tab = device.open()
  click_all(tab, [part_row(part), "Attach"])
  scroll_until(tab, device, css("#points"))
  drag_steadily(tab, device, "#points", from, Point(from.x, 7))
  art = art_of(saved(tab), part)
  expect art.cell_of(point_named(art, point)) == Point(from.x, 7)
}

test "a point is saved where it's dragged, though that changes the checks" {
  set_time_limit(120s)
  drag_point_down(each(usual_devices), "Hair", "temple", Point(4, 2))
}

test "a point is saved where it's dragged, in a window that doesn't scroll" {
  set_time_limit(120s)
  drag_point_down(each(devices([(440, 3200)])), "Torso", "neck", Point(6, 0))
}

// Six beads by six artists hang behind the top row of Lid. They merge with each other if they show.
fn lidded_project() -> Project {
  var project = Project.blank()
  lid = project.rig.add(drawn("Lid", "Ana", "555555\n......\n......", tip: Point(1, 0)), none)
  for x in 0..6 {
    bead = project.rig.add(drawn("Bead {x}", "Artist {x}", "1"), tip_of(lid))
    project.rig.move(bead, :shift(Point(x - 1, 0)), :every_pose)
    project.rig.set_behind(bead, true, :every_pose)
  }

  project
}

// Each uncovers the beads or covers them again.
table Job | picture: Str | from: Point | to: Point   | first: Str | credited: Int {
  erase   | "#drawing"   | Point(0, 0) | Point(5, 0) | "Eraser"   | 6
  draw    | "#drawing"   | Point(5, 0) | Point(0, 0) | "Shade 5"  | 1
  lower   | "#points"    | Point(1, 0) | Point(1, 2) | "Attach"   | 7
  raise   | "#points"    | Point(1, 2) | Point(1, 0) | "Attach"   | 1
}

test "a picture stays where it is while the checks and the credits grow and shrink" {
  set_time_limit(240s)
  device = each(devices([(360, 740), (740, 360), (700, 1300), (440, 3200), (1100, 500)]))
  tab = device.open(lidded_project())
  for job in Job.all {
    tab.click(job.first)

    // That's as far down as the picture still shows, which may be the page's end.
    scroll_page(tab, scrolled(tab) + tab.bounding_box(css(job.picture)).y.floor() - 10.0)
    drag_steadily(tab, device, job.picture, job.from, job.to)
    expect tab.count(css(".credit")) == job.credited
    if job.credited == 1 { expect saved(tab) == lidded_project() }
  }
}

test "the warning of an unreadable save doesn't go from above a picture in the middle of a drag" {
  set_time_limit(120s)
  device = Device { width: each(440, 1400), height: 3200, is_touch: false }
  tab = device.open()
  store_text(tab, "damaged")
  tab.click("Attach")
  tab.type("Row of waist", "6")
  box = tab.bounding_box(css("#points"))
  device.press(tab, on_screen(tab, "#points", Point(6, 0)))
  expect tab.bounding_box(css("#points")) == box
  device.lift(tab)
  expect tab.count(role(:alert)) == 0
}
