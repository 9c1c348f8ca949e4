import test_tabs { BrowserTab, css, open_tab, wait }
import ../fixtures { arm, blues, body, hat, reds, tool }
import ../model
import ../page_helpers {
  click_all, messages, open_small, open_with, part_row, saved, small_project, stroke,
}
import ../project { Project }

with test_tabs

fn choose_joint(tab: BrowserTab, part: Str, joint: Str) {
  click_all(tab, [part_row(part), "Attach"])
  tab.type("Hangs from", joint)
}

const kept = "It kept its place in every pose."

test "a move names the costumes that the part drops out of, or comes into" {
  tab = open_tab("/")
  choose_joint(tab, "Hair", "Leather hat › brim")
  expect messages(tab) == [
    "Hair now hangs from Leather hat › brim. {kept} It's now left off in Frevo, Capoeira and Carnaval. Got it",
  ]

  tab.click("Undo")
  choose_joint(tab, "Stars", "Head › crown")
  wait(1s)
  expect messages(tab) == [
    "Stars now hangs from Head › crown. {kept} It's now worn in Frevo, Capoeira and Carnaval. Got it",
  ]
}

test "a move that isn't held names its costumes too, and doesn't say that it kept its place" {
  tab = open_tab("/")
  click_all(tab, [part_row("Left sleeve"), "Attach", "Hold its position when this changes"])

  tab.type("Hangs from", "Leather hat › brim")
  expect messages(tab) == [
    "Left sleeve now hangs from Leather hat › brim. It's now left off in Frevo, Capoeira and Carnaval. It takes a different ramp in Cangaço. Got it",
  ]
}

test "a move names the costumes in which it changes the part's ramp, and with none says no more" {
  tab = open_tab("/")
  choose_joint(tab, "Left sleeve", "Belt › left hip")
  expect messages(tab) == [
    "Left sleeve now hangs from Belt › left hip. {kept} It takes a different ramp in Cangaço, Frevo, Capoeira and Carnaval. Got it",
  ]

  choose_joint(tab, "Left sandal", "Belt › left hip")
  wait(1s)
  expect messages(tab) == ["Left sandal now hangs from Belt › left hip. {kept}"]
}

// Party has a red arm and no hat. Night has no arm, and Gala has the same blue from two parts.
fn wardrobe() -> Project {
  var project = small_project()
  for name in ["Night", "Gala"] { project.add_costume(name, 0) }
  project.dye(hat, 0, reds)
  project.set_worn(arm, 2, false)
  for id in [body, hat] { project.dye(id, 3, blues) }

  project
}

// The costumes that a message names after each of its three openings.
fn costumes_named(message: Str) -> List<List<Text>> {
  ["now left off in ", "now worn in ", "different ramp in "].map(opening => {
    rest = message.cut_text(opening).1 else return List<Text>()
    rest.cut('.').0.replace(" and ", ", ").split_text(", ").list().map(name => Text(name))
  })
}

type Way = held | not_held | dragged

test "every move, made in every way, names just the costumes that it changes" {
  set_time_limit(240s)
  way = each(Way.all)
  before = wardrobe()
  tab = open_with(before)
  tab.set_frame_rate(10)
  for id in [arm, tool, hat] {
    name = before.rig.name_of(id)
    click_all(tab, [part_row(name), "Attach"])
    if way == :not_held { tab.click("Hold its position when this changes") }
    for parent in [some(body), arm, tool, hat, none] {
      if parent is some(new) and model.path_to(before.rig, new).has(id) { continue }
      if parent == before.rig.parts[id].parent() { continue }
      match parent.map(it => before.rig.name_of(it)) {
        some(other) if way == :dragged => tab.drag(part_row(name), part_row(other))
        some(other) => tab.type("Hangs from", "{other} › tip")
        none => tab.type("Hangs from", "Nothing (it stands by itself)")
      }

      after = saved(tab)
      expect after.rig.parts[id].parent() == parent
      lists = model.redressed(before, after, id)
      is_plain = lists.all(list => list.is_empty())
      said = messages(tab).join("")
      expect costumes_named(said) == lists
      expect said.contains(kept) == (way != :not_held)
      expect said.is_empty() == (is_plain and way == :not_held)

      wait(6s)
      expect messages(tab) == if is_plain { [] } else { [said] }
      tab.click("Undo")
      wait(1s)
      expect messages(tab) == []
    }
  }
}

test "a move's message stays until it's dismissed, or the project changes in any way" {
  set_time_limit(120s)
  tab = open_small()
  tab.set_frame_rate(2)
  tab.drag(part_row("Tool"), part_row("Hat"))
  click_all(tab, ["Party", "All variants", "Workbench", part_row("Arm")])
  wait(2m)
  expect messages(tab)
    == ["Tool now hangs from Hat › tip. {kept} It's now left off in Party. Got it"]

  each(
    tab.click("Dismiss"),
    tab.click("Got it"),
    tab.click("Flip left to right"),
    stroke(tab, "#drawing", [(0, 0)]),
    open_tab("/").click("Flip left to right"),
  )
  wait(1s)
  expect messages(tab) == []
}

test "a costume whose name could be read as two is named in quotes" {
  var project = small_project()
  project.rename_costume(1, "Bumba, meu boi")
  project.add_costume("Sun and Moon", 1)
  tab = open_with(project)
  tab.drag(part_row("Tool"), part_row("Hat"))
  expect tab.has_text(css(".toast"), "It's now left off in “Bumba, meu boi” and “Sun and Moon”.")
}

test "a message that names many costumes fits a phone, and can be dismissed there" {
  set_time_limit(120s)
  var project = small_project()
  for number in 1..=60 { project.add_costume("Fantasia de carnaval {number}", 1) }
  tab = open_with(project)
  tab.drag(part_row("Tool"), part_row("Hat"))
  tab.resize(360, 740)
  wait(1s)
  message = tab.bounding_box(css(".toast"))
  expect 0.0 <= message.y and message.y + message.height <= 740.0
  expect tab.has_text(css(".toast"), "and Fantasia de carnaval 60.")
  tab.click("Got it")
  wait(1s)
  expect messages(tab) == []
}
