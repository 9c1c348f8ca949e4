import test_tabs { css }
import ../page_helpers { at_rest, on_stage, open_small, part_row }

with test_tabs

test "a branch's ramp runs down the tree, until a costume swaps it" {
  tab = open_small()
  tab.click("Dress")
  tab.type("Ramp for this branch", "Blues")
  expect on_stage(tab) == "-1,0 xzx.../xxxvwy/.....z"
  tab.click("Party")
  expect on_stage(tab) == "-1,0 xxx.../xxxabd/.....e"

  tab.click(part_row("Tool"))
  expect tab.texts(css(".outcome")) == ["Blues, from Body", "Reds, from Arm"]
  tab.type("Ramp in Party", "Grays")
  expect on_stage(tab) == "-1,0 xxx.../xxxab4/.....5"
  tab.type("Ramp in Party", "No swap")
  expect on_stage(tab) == "-1,0 xxx.../xxxabd/.....e"
}

test "a branch is left off one costume, and out of its credits" {
  tab = open_small()
  tab.click(part_row("Arm"))
  tab.click("Dress")
  tab.click("Worn in Party")
  expect on_stage(tab) == at_rest
  tab.click(css(".choice", text: "Party"))
  expect on_stage(tab) == "-1,0 333/333" and tab.texts(css("#credits strong")) == ["Ana"]
  tab.click(part_row("Tool"))
  expect tab.texts(css(".outcome")) == ["Grays, the first ramp", "Left off with its parent"]
}
