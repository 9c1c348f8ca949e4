import test_tabs { open_tab }
import ../page_helpers { on_stage, open_small }

with test_tabs

test "a changed shade recolors the picture, and takes its place from dark to light" {
  tab = open_small()
  tab.click("Ramps")
  tab.type("Grays shade 5", "#000032")
  tab.press("tab")
  expect tab.value("Grays shade 1") == "#000032" and tab.value("Grays shade 5") == "#c8c8c8"
  expect on_stage(tab) == "-1,0 242.../222v13/.....4"
}

test "ramps are added and renamed, and only unused ones can be removed" {
  tab = open_small()
  tab.click("Ramps")
  tab.click("Add a ramp from this color")
  tab.click("Add a ramp from this color")
  expect tab.value("New ramp 2 shade 3") == "#18a0aa"
  tab.type("Name of New ramp", "Lagoa")
  tab.press("enter")
  expect tab.count("Remove Lagoa") == 1 and tab.count("Remove Reds") == 0
  tab.click("Remove Lagoa")
  expect tab.count("Name of Lagoa") == 0 and tab.count("Name of New ramp 2") == 1
}

test "a ramp from a strong blue goes by luma, so that blue isn't its middle shade" {
  tab = open_tab("/")
  tab.click("Ramps")
  tab.type("The new ramp's middle shade", "#0000ff")
  tab.click("Add a ramp from this color")
  expect [1, 2, 3, 4, 5].map(shade => tab.value("New ramp shade {shade}"))
    == ["#15145b", "#0000ff", "#1017af", "#4a84fb", "#b8d0eb"]
}
