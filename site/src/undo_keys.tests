// Presses the undo and redo keys after all that can follow typing, with the focus anywhere.
import test_tabs { BrowserTab, css, role }
import ./fixtures { body }
import ./geometry { Point }
import ./page_helpers {
  characters, click_all, open_small, paste_over_grid, saved, small_project, store, stroke,
}
import ./project_file
import ./sample_helpers { grid_of }

with test_tabs

fn drawing(tab: BrowserTab) -> Text { saved(tab).rig.parts[body].art.grid.text() }

const first = "333\n333"
const typed = "11\n22"

// What comes after `typed` has been pasted over `first`. `steps` has each drawing that Undo and
// Redo can then reach, and `at` is the one that shows.
table Sequel | steps: List<Text>          | at: Int {
  leaving    | [first, typed]             | 1
  stroke     | [first, typed, "51\n22"]   | 2
  swipe      | [first, typed, "55\n22"]   | 2
  widening   | [first, typed, "11.\n22."] | 2
  undoing    | [first, typed]             | 0
  discarding | [first, typed]             | 1
  other_tab  | ["44"]                     | 0
}

// A swipe and another tab's save leave the focus in the field.
fn Sequel.make(self, tab: BrowserTab) {
  match self {
    :leaving => tab.click("Shade 1")
    :stroke => stroke(tab, "#drawing", [(0, 0)])
    :swipe => {
      tab.finger_down(css("#drawing"), 0.5, 0.5)
      tab.finger_move(css("#drawing"), 1.5, 0.5)
      tab.finger_up()
    }
    :widening => tab.click("More width")
    :undoing => tab.click("Undo")
    :discarding => {
      paste_over_grid(tab, "x")
      tab.click("Discard this text")
    }
    :other_tab => {
      var newer = small_project()
      newer.rig.change_art(body, art => art.grid = grid_of("44"))
      store(tab, newer)
    }
  }
}

const keys: List<Text> = [
  "ctrl+z", "ctrl+z", "ctrl+z", "ctrl+y", "ctrl+shift+z", "ctrl+y", "ctrl+z",
]

test "with nothing typed since, the keys go through the same drawings as the buttons" {
  set_time_limit(120s)
  sequel = each(Sequel.all)
  tab = open_small()
  paste_over_grid(tab, typed)
  sequel.make(tab)

  var at = sequel.at
  for place in [characters, css("#stage")] {
    tab.focus(place)
    for key in keys {
      tab.press(key)
      at = (if key == "ctrl+z" { at - 1 } else { at + 1 }).clamp(0, sequel.steps.size - 1)
      expect drawing(tab) == sequel.steps[at] and tab.value(characters) == sequel.steps[at]
      expect tab.is_focused(place)
    }
  }
}

test "the keys change no drawing from inside a form" {
  set_time_limit(120s)
  sequel = each(Sequel.all)
  tab = open_small()
  paste_over_grid(tab, typed)
  sequel.make(tab)
  tab.click("Change name or artist")
  for key in keys {
    tab.press(key)
    expect drawing(tab) == sequel.steps[sequel.at] and tab.value(characters) == drawing(tab)
  }
}

test "while typing, the keys take back each paste and each key, and no earlier step" {
  set_time_limit(120s)
  tab = open_small()
  stroke(tab, "#drawing", [(0, 0)])
  paste_over_grid(tab, typed)
  for key in ["3", "ctrl+home", "x"] { tab.press(key) }
  texts = ["533\n333", typed, "11\n223", "x11\n223"]
  drawings = ["533\n333", typed, "11.\n223", "11.\n223"]
  for at in [2, 1, 0, 0] {
    tab.press("ctrl+z")
    expect tab.value(characters) == texts[at] and drawing(tab) == drawings[at]
  }

  for (key, at) in [("ctrl+y", 1), ("ctrl+shift+z", 2), ("ctrl+y", 3), ("ctrl+y", 3)] {
    tab.press(key)
    expect tab.value(characters) == texts[at] and drawing(tab) == drawings[at]
    expect tab.count(role(:alert)) == if at == 3 { 1 } else { 0 }
  }

  // The caret comes back too.
  for key in ["ctrl+z", "5"] { tab.press(key) }
  expect tab.value(characters) == "511\n223"
  tab.click("Undo")
  expect drawing(tab) == texts[0]
}

test "taking back a mistake, which made no step, undoes nothing else" {
  tab = open_small()
  stroke(tab, "#drawing", [(0, 0)])
  paste_over_grid(tab, "1x")
  tab.press("ctrl+z")
  expect tab.value(characters) == "533\n333" and drawing(tab) == "533\n333"
  expect tab.count(role(:alert)) == 0
}

fn tip(tab: BrowserTab) -> Point { saved(tab).rig.parts[body].art.cell_of(1) }

test "in a point's field too, the keys take back typing, or else do as the buttons do" {
  set_time_limit(120s)
  tab = open_small()
  tab.click("Attach")
  tab.press_in("Row of tip", "ctrl+a")
  for key in ["2", "enter"] { tab.press(key) }
  stroke(tab, "#points", [(0, 0)])
  tab.focus("Row of tip")
  for (key, at) in [("ctrl+z", Point(3, 2)), ("ctrl+z", Point(3, 1)), ("ctrl+y", Point(3, 2))] {
    tab.press(key)
    expect tip(tab) == at and tab.value("Row of tip") == "{at.y}"
  }

  for key in ["end", "1", "ctrl+z", "ctrl+z"] { tab.press(key) }
  expect tab.value("Row of tip") == "2"
  for key in ["ctrl+y", "enter"] { tab.press(key) }
  expect tip(tab) == Point(3, 21)
}

test "the keys do one step from a color, and none from the search for a variant" {
  set_time_limit(120s)
  tab = open_small()
  click_all(tab, ["More width", "More height", "Ramps"])
  tab.press_in("Grays shade 1", "ctrl+z")
  expect drawing(tab) == "333.\n333."
  tab.click("All variants")
  for key in ["ctrl+z", "ctrl+y"] {
    tab.press_in(css("input[type=search]"), key)
    expect drawing(tab) == "333.\n333."
  }
}
