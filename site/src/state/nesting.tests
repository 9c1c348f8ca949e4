import test_tabs { BrowserTab, css, open_tab, wait }
import ../page_helpers { part_row }

with test_tabs

fn pick_joint(tab: BrowserTab, part: Str, joint: Str) {
  for target in [part_row(part), "Attach"] { tab.click(target) }
  tab.type("Hangs from", joint)
}

// The toasts' words, without their buttons.
fn messages(tab: BrowserTab) -> List<Text> {
  tab.texts(css(".toast")).map(text => text.replace(" ×", "").replace(" Got it", ""))
}

const kept = "It kept its place in every pose."

test "a move names the costumes that the part drops out of, or comes into" {
  tab = open_tab("/")
  pick_joint(tab, "Hair", "Leather hat › brim")
  expect messages(tab) == [
    "Hair now hangs from Leather hat › brim. {kept} It's now left off in Frevo, Capoeira and Carnaval.",
  ]

  tab.click("Undo")
  pick_joint(tab, "Stars", "Head › crown")
  wait(1s)
  expect messages(tab)
    == ["Stars now hangs from Head › crown. {kept} It's now worn in Frevo, Capoeira and Carnaval."]
}

test "a move that isn't held names its costumes too, and doesn't say that it kept its place" {
  tab = open_tab("/")
  for target in [part_row("Left sleeve"), "Attach", "Hold its position when this changes"] {
    tab.click(target)
  }

  tab.type("Hangs from", "Leather hat › brim")
  expect messages(tab) == [
    "Left sleeve now hangs from Leather hat › brim. It's now left off in Frevo, Capoeira and Carnaval. It takes a different ramp in Cangaço.",
  ]
}

test "a move names the costumes in which it changes the part's ramp, and with none says no more" {
  tab = open_tab("/")
  pick_joint(tab, "Left sleeve", "Belt › left hip")
  expect messages(tab) == [
    "Left sleeve now hangs from Belt › left hip. {kept} It takes a different ramp in Cangaço, Frevo, Capoeira and Carnaval.",
  ]

  pick_joint(tab, "Left sandal", "Belt › left hip")
  wait(1s)
  expect messages(tab) == ["Left sandal now hangs from Belt › left hip. {kept}"]
}
