// Follows the example in README.md, and reads back all that it says the page shows.
import test_tabs { becomes_true, css, open_tab }
import ./page_helpers { click_all, messages, paste_over_grid, saved, selected_name }
import ./png_helpers { read_png }
import ./sample_helpers { joint_at, part_named }

with test_tabs

test "a rattle is added, drawn, hung, dressed, credited and downloaded" {
  set_time_limit(120s)
  tab = open_tab("/")
  expect selected_name(tab) == "Torso" and tab.has_text(css(".credit", showing: "João"), "122 px")

  tab.click("New part")
  tab.type("Name", "Rattle")
  tab.type("Artist", "Bia Lima")
  tab.click("Add")
  added = saved(tab)
  expect added.rig.parts[part_named(added, "Rattle")].joint == joint_at(added, "Torso", "neck")

  paste_over_grid(tab, ".454.\n45443\n44332\n.332.\n...21\n....1")
  expect tab.texts(css(".stepper output")) == ["5", "6"]

  click_all(tab, ["Attach", "Hold its position when this changes"])
  tab.type("Hangs from", "Left arm › grip")
  expect messages(tab) == [
    "Rattle now hangs from Left arm › grip. It takes a different ramp in Cangaço, Frevo, Capoeira and Carnaval. Got it",
  ]

  tab.click("Dress")
  expect tab.texts(css(".outcome")) == List.filled(4, "Canela, from Left arm")
  tab.type("Ramp for this branch", "Ouro")
  expect tab.texts(css(".outcome")) == List.filled(4, "Ouro")

  expect tab.texts(css("#checks li"))
    == ["Flower is completely hidden.", "Belt and Bandolier merge along 4 px of their 4 px border."]
  expect tab.texts(css(".credit")).last() == "Bia Lima Rattle 19 px"
  expect tab.has_text(css(".credit", showing: "João"), "119 px")

  tab.click("All variants")
  expect tab.texts(css("#sheet-size"))
    == ["4 poses across and 4 costumes down. Each cell is 35 × 44 px."]
  click_all(tab, ["Download", "PNG at 4×"])
  expect becomes_true(10s, () => tab.downloads().size == 1)
  click_all(tab, ["Download", "Credits as text"])
  [sheet, credits] = tab.downloads() else panic("there should be two downloads")
  image = read_png(sheet.body)
  expect (sheet.name, image.width, image.rgba.size) == ("Brincante 4x.png", 560, 560 * 704 * 4)
  expect credits.name == "Brincante credits.txt"
  expect credits.text().lines()[2]
    == "Cangaço, Rest: Zé Raimundo, Iara Nunes, João Pena, Tainá Moura, Dandara Luz, Bia Lima"
}
