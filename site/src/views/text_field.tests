// Going from a field straight to a picture, on the sample. Enter is never pressed.
import test_tabs { BrowserTab, css, open_tab }
import ../page_helpers { hold, part_row, selected_name, stroke }

with test_tabs

// Pixels of the stage, in Cangaço and Rest.
const left_eye = (-2, -13)
const torso = (3, -4)
const right_of_torso = (6, -4)

fn typed_in(topic: Str, field: Str, text: Str) -> BrowserTab {
  tab = open_tab("/")
  tab.click(topic)
  tab.type(field, text)
  tab
}

fn stance(tab: BrowserTab) -> Text { tab.texts(css("#stance"))[0] }

// Where the selected part's pivot is on the stage.
fn pivot(tab: BrowserTab) -> Text {
  ["cx", "cy"].map(name => tab.attribute(css("#stage .pivot"), name) else "").join(", ")
}

fn cell_of(tab: BrowserTab, point: Str) -> Text {
  "{tab.value("Column of {point}")}, {tab.value("Row of {point}")}"
}

test "a new point is named and then placed, in two steps" {
  tab = open_tab("/")
  tab.click("Attach")
  tab.click("Add a point")
  tab.type("Name of point", "pocket")
  stroke(tab, "#points", [(3, 5)])
  expect cell_of(tab, "pocket") == "3, 5"
  tab.click("Undo")
  expect cell_of(tab, "pocket") == "6, 7"
  tab.click("Undo")
  expect cell_of(tab, "point") == "6, 7" and tab.count("Name of pocket") == 0
}

test "a point's name is kept by a click on another part" {
  tab = typed_in("Attach", "Name of neck", "pescoço")
  stroke(tab, "#stage", [left_eye])
  expect selected_name(tab) == "Face" and pivot(tab) == "0.5, -13.5"
  tab.reload()
  tab.click("Attach")
  expect tab.value(css(".points li:first-child input:nth-child(2)")) == "pescoço"
  expect cell_of(tab, "pescoço") == "6, 0"
}

test "a click takes the part that was showing, though a typed column moves it away" {
  tab = typed_in("Attach", "Column of neck", "12")
  stroke(tab, "#stage", [left_eye])
  expect selected_name(tab) == "Face" and stance(tab) == "In Rest: no offset."
  expect pivot(tab) == "6.5, -13.5"
  tab.click(part_row("Torso"))
  expect cell_of(tab, "neck") == "12, 0"
}

test "a ramp's name is kept by a click on another part" {
  tab = typed_in("Ramps", "Name of Mata", "Floresta")
  stroke(tab, "#stage", [left_eye])
  expect selected_name(tab) == "Face"
  expect tab.value(css(".panel li:first-child > input")) == "Floresta"
}

test "a drag that leaves a field moves its part, and is undone first" {
  tab = typed_in("Attach", "Name of neck", "pescoço")
  stroke(tab, "#stage", [torso, right_of_torso])
  expect stance(tab) == "In Rest: 3 right." and cell_of(tab, "pescoço") == "6, 0"
  tab.click("Undo")
  expect stance(tab) == "In Rest: no offset." and cell_of(tab, "pescoço") == "6, 0"
}

test "Escape calls off the drag, and keeps the typing" {
  tab = typed_in("Attach", "Name of neck", "pescoço")
  hold(tab, "#stage", [torso, right_of_torso])
  expect stance(tab) == "In Rest: 3 right."
  tab.press("escape")
  tab.pointer_up()
  expect stance(tab) == "In Rest: no offset." and cell_of(tab, "pescoço") == "6, 0"
}

test "an emptied name is put back, adds no step, and doesn't block the click" {
  tab = typed_in("Attach", "Name of neck", "")
  stroke(tab, "#points", [(4, 2)])
  expect tab.value("Name of neck") == "neck" and cell_of(tab, "neck") == "4, 2"
  tab.click("Undo")
  expect cell_of(tab, "neck") == "6, 0" and tab.is_disabled("Undo")
}
