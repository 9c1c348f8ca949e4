import test_tabs { css, open_tab }
import ./fixtures { body, drawn }
import ./page_helpers {
  at_rest, read_svg, on_stage, open_small, open_with, pointing, small_project,
}
import ./parts { Joint }
import ./project { Project }

with test_tabs

test "the sample credits Cecília only where her flower shows" {
  tab = open_tab("/")
  expect tab.texts(css("#checks li"))[0] == "Flower is completely hidden."
  expect not tab.has_text(css("#credits"), "Cecília Sato")
  tab.click("Frevo")
  expect tab.texts(css("#credits li")).has("Cecília Sato Flower 17 px")
}

test "the stage and the small pictures show the chosen pose and costume" {
  tab = open_small()
  expect on_stage(tab) == at_rest
  expect read_svg(tab, ".strip-pose .choice:nth-child(2)") == pointing
  expect read_svg(tab, ".strip-costume .choice:nth-child(2)") == "-1,0 333.../333abd/.....e"

  tab.click("Point")
  tab.click("Party")
  expect on_stage(tab) == "-1,0 333./333a/...b/..ed"
  expect read_svg(tab, ".strip-costume .choice:nth-child(1)") == pointing
  expect tab.texts(css(".choice[aria-pressed=true]")) == ["Point", "Party"]
}

test "the credits follow the variant" {
  tab = open_small()
  expect tab.texts(css("#credits li"))
    == ["Ana Body 5 px", "Bia Arm 2 px", "Caio Tool 2 px", "Davi Hat 1 px"]
  tab.click("Party")
  expect tab.texts(css("#credits li")) == ["Ana Body 6 px", "Bia Arm 2 px", "Caio Tool 2 px"]
  expect tab.texts(css("#checks li")) == ["No part is hidden, and no colors merge."]
}

test "the checks name a hidden part, and neighbors that merge" {
  var caped = small_project()
  _ = caped.rig.add(drawn("Cape", "Eva", "31"), Joint { parent: body })
  tab = open_with(caped)
  expect tab.texts(css("#checks li"))
    == ["Hat is completely hidden.", "Body and Cape merge along 2 px of their 3 px border."]
  expect tab.texts(css("#credits strong")) == ["Ana", "Bia", "Caio", "Eva"]
}

test "a project with no parts has an empty stage, and credits nobody" {
  tab = open_with(Project.blank())
  expect on_stage(tab) == ""
  expect tab.texts(css("#credits li")) == ["Nobody has a visible pixel here yet."]
}

test "the help lists the stage's keys" {
  tab = open_small()
  tab.click("How it works")
  expect tab.has_text(css("dl.shortcuts"), "Turn a quarter")
  tab.click("Close")
  expect tab.count(css("dl.shortcuts")) == 0
}

test "the help gives both of Redo's keys" {
  tab = open_small()
  tab.click("How it works")
  expect tab.texts(css("dl.shortcuts dt, dl.shortcuts dd"))[..8]
    == ["Undo", "Ctrl Z", "Redo", "Ctrl Shift Z", "Redo", "Ctrl Y", "Flip left to right", "H"]
}

test "every screen fits a phone" {
  tab = open_tab("/")
  tab.resize(360, 740)
  for name in ["Draw", "Attach", "Dress", "Ramps", "All variants"] {
    tab.click(name)
    expect not tab.overflows_horizontally(css("html"))
  }
}

test "random use breaks nothing" {
  set_time_limit(120s)
  open_small().run_random_steps(80)
}

test "the sample's credits can be read in full without a pointer" {
  tab = open_tab("/")
  expect not tab.overflows_horizontally(css(".credit .muted"))
  (panel, last) = (tab.bounding_box(css("#credits")), tab.bounding_box(css(".credit:last-child")))
  expect last.y + last.height <= panel.y + panel.height
}

test "the longest names are whole in the credits, overlap no row, and need no hover" {
  var wordy = small_project()
  for id in wordy.rig.parts.keys() {
    name = "Maria Aparecida Wanderley do Nascimento{id}"
    wordy.rig.change_art(id, art => (art.name, art.artist) = (name, name))
  }

  tab = open_with(wordy)
  tab.resize(each(360, 1100), 800)
  expect not tab.overflows_horizontally(css("#credits, #credits li, #credits li > *"))
  rows = tab.bounding_boxes(css(".part .name"))
  for at in 1..rows.size { expect not rows[at].overlaps(rows[at - 1]) }
  for topic in ["Draw", "Attach", "Dress", "Ramps", "All variants"] {
    tab.click(topic)
    expect tab.count(css("[title]")) == 0
  }
}
