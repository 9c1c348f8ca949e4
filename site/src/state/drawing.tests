// Leaves mistakes in parts' grids, and tries all that should keep them and all that should end
// them.
import test_tabs { BrowserTab, css, open_tab, role }
import ../fixtures { arm }
import ../page_helpers {
  characters, click_all, hold, open_file, open_small, part_row, paste_over_grid, small_project,
  stroke,
}
import ../project_file

with test_tabs

// What a part's field holds, and the message under it.
data Shown { text: Text, message: Text = "" }

const on_arm = Shown {
  text: "\n 1x  \n\n",
  message: "Line 2 has “x”. Use 1 to 5 for shades, and a dot for an empty cell.",
}

const on_hat = Shown { text: "1".repeat(33), message: "A grid can be at most 32 cells each way." }

fn shown_now(tab: BrowserTab) -> Shown {
  Shown { text: tab.value(characters), message: tab.texts(role(:alert)).join("") }
}

fn shown_for(tab: BrowserTab, part: Str) -> Shown {
  tab.click(part_row(part))
  shown_now(tab)
}

// This leaves the arm selected.
fn mistype_hat_and_arm(tab: BrowserTab) {
  for (part, mistake) in [("Hat", on_hat), ("Arm", on_arm)] {
    tab.click(part_row(part))
    paste_over_grid(tab, mistake.text)
  }
}

fn add_part(tab: BrowserTab, name: Str) {
  tab.click("New part")
  for field in ["Artist", "Name"] { tab.type(field, name) }
  tab.click("Add")
}

fn asks_before_leaving(tab: BrowserTab) -> Bool {
  tab.reload()
  tab.browser_messages() == ["Leave site?"]
}

type Detour =
  | other_topic
  | other_variant
  | other_screen
  | narrow_window
  | wide_window
  | flip_and_undo
  | canceled_stroke
  | stroke_that_changes_nothing
  | other_part_redrawn
  | other_part_added
  | new_artist
  | canceled_start
  | change_in_other_tab
  | sleep

// Each starts with the arm selected.
fn Detour.make(self, tab: BrowserTab) {
  match self {
    :other_topic => click_all(tab, ["Attach", "Draw"])
    :other_variant => click_all(tab, ["Point", "Party"])
    :other_screen => click_all(tab, ["All variants", "Workbench"])
    :narrow_window => tab.resize(800, 1000)
    :wide_window => tab.resize(1280, 800)
    :flip_and_undo => click_all(tab, ["Flip left to right", "Undo", "Redo"])
    :canceled_stroke => {
      hold(tab, "#drawing", [(0, 0), (1, 0)])
      tab.press("escape")
      tab.pointer_up()
    }
    :stroke_that_changes_nothing => {
      tab.click("Shade 1")
      stroke(tab, "#drawing", [(0, 0)])
    }
    :other_part_redrawn => click_all(tab, [part_row("Tool"), "More width"])
    :other_part_added => add_part(tab, "Ball")
    :new_artist => {
      tab.click("Change name or artist")
      tab.type("Artist", "Eva")
      tab.press("enter")
    }
    :canceled_start => click_all(tab, ["Project: Test", "Start an empty project", "Cancel"])
    :change_in_other_tab => add_part(open_tab("/"), "Cape")
    :sleep => {
      tab.hide()
      tab.show()
    }
  }
}

test "mistakes stay with their own parts, exactly as typed, through every detour" {
  set_time_limit(240s)
  tab = open_small()
  mistype_hat_and_arm(tab)
  for detour in Detour.all {
    detour.make(tab)
    shown = ["Body", "Hat", "Arm"].map(part => shown_for(tab, part))
    expect (detour, shown) == (detour, [Shown { text: "333\n333" }, on_hat, on_arm])
  }

  expect asks_before_leaving(tab)
}

// `grid` is what the arm's field holds afterward.
table Ending           | grid: Str {
  mended               | "45"
  mended_to_old_grid   | "12."
  discarded            | "12."
  stroked              | "52."
  resized              | "12.."
  undone               | "12"
  redrawn_in_other_tab | "12.."
  deleted_and_restored | "12."
}

fn Ending.make(self, tab: BrowserTab) {
  match self {
    :mended | :mended_to_old_grid => paste_over_grid(tab, @grid)
    :discarded => tab.click("Discard this text")
    :stroked => stroke(tab, "#drawing", [(0, 0)])
    :resized => tab.click("More width")
    :undone => tab.click("Undo")
    :redrawn_in_other_tab => click_all(open_tab("/"), [part_row("Arm"), "More width"])
    :deleted_and_restored => click_all(tab, ["Delete this branch", "Undo", part_row("Arm")])
  }
}

test "whatever ends a part's mistake ends it for good, and leaves another part's" {
  set_time_limit(120s)
  ending = each(Ending.all)
  tab = open_small()
  click_all(tab, [part_row("Arm"), "More width"])
  mistype_hat_and_arm(tab)
  ending.make(tab)
  expect shown_now(tab) == Shown { text: ending.grid }

  // These bring back the drawing that the mistake was typed over.
  if ending == :undone { tab.click("Redo") }
  if ending is :mended | :stroked | :resized { tab.click("Undo") }
  if ending == :redrawn_in_other_tab { tab.click("Less width") }
  expect shown_for(tab, "Hat") == on_hat
  tab.click("Discard this text")
  expect shown_for(tab, "Arm") == Shown { text: "12." }
  expect not asks_before_leaving(tab)
}

test "a mistake goes with its part, even if that's deleted with its parent or by Undo" {
  set_time_limit(120s)
  tab = open_small()
  tab.click(part_row("Arm"))
  add_part(tab, "Ball")
  paste_over_grid(tab, "x")
  each(click_all(tab, [part_row("Arm"), "Delete this branch"]), tab.click("Undo"))
  expect not asks_before_leaving(tab)
}

// This project's Wing has the id and the drawing that the arm has in the other.
fn open_lookalike(tab: BrowserTab) {
  var other = small_project()
  other.rig.change_art(arm, art => art.name = "Wing")
  open_file(tab, "other.json", project_file.write(other))
  tab.click("Replace")
}

test "a mistake never passes to a lookalike in another project, however that comes to be open" {
  set_time_limit(120s)
  tab = open_small()
  way = each("file", "other tab", "Undo", "Redo")
  if way is "Undo" | "Redo" { open_lookalike(tab) }
  if way == "Redo" { tab.click("Undo") }
  (first, second) = if way == "Undo" { ("Wing", "Arm") } else { ("Arm", "Wing") }
  tab.click(part_row(first))
  paste_over_grid(tab, on_arm.text)
  expect shown_now(tab) == on_arm

  match way {
    "file" => open_lookalike(tab)
    "other tab" => open_lookalike(open_tab("/"))
    else => tab.click(way)
  }

  expect shown_for(tab, second) == Shown { text: "12" }
  expect not asks_before_leaving(tab)
}

test "a name that's typed for a part isn't offered to a lookalike that another tab opens" {
  tab = open_small()
  click_all(tab, [part_row("Arm"), "Change name or artist"])
  tab.type("Name", "Braço")
  expect tab.count(css("dialog")) == 1
  open_lookalike(open_tab("/"))
  expect tab.count(css("dialog")) == 0 and tab.texts(css("hgroup")) == ["Wing by Bia"]
}

// As if they were tabs of one browser, and `to` had slept through all that `from` saved.
fn pass_storage(from: BrowserTab, to: BrowserTab) {
  to.hide()
  for key in from.stored_keys(:local) {
    to.store(:local, key, from.stored(:local, key), is_heard: false)
  }

  to.show()
}

test "a sleeping tab tells a part that was renamed from a new one that has its id and its drawing" {
  set_time_limit(120s)
  busy = open_small()
  add_part(busy, "Ball")
  sleeper = open_tab("/", browser: "sleeper")
  pass_storage(busy, sleeper)
  ball = shown_for(sleeper, "Ball")
  paste_over_grid(sleeper, on_arm.text)

  is_renamed = each(true, false)
  if is_renamed {
    busy.click("Change name or artist")
    busy.type("Name", "Cape")
    busy.click("Save")
  } else {
    busy.click("Undo")
    add_part(busy, "Cape")
  }

  pass_storage(busy, sleeper)
  expect shown_for(sleeper, "Cape") == if is_renamed { on_arm } else { ball }
}
