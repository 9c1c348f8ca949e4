import test_tabs { css }
import ../page_helpers { open_small }

with test_tabs

const ways_to_a_form: List<List<Text>> = [
  ["New part"],
  ["Change name or artist"],
  ["Add, rename or delete a pose", "New pose…"],
  ["Add, rename or delete a costume", "Rename Plain…"],
  ["Project: Test", "Rename…"],
]

test "every form keeps its typing as the window changes, and the layout follows once it's shut" {
  set_time_limit(120s)
  (from, to) = each((1180, 820), (820, 1180))
  tab = open_small()
  for steps in ways_to_a_form {
    tab.resize(from, 1000)
    for target in steps { tab.click(target) }
    tab.type("Name", "Saci")
    tab.resize(to, 1000)
    expect tab.count(css("dialog")) == 1 and tab.value("Name") == "Saci"

    tab.click("Cancel")
    expect tab.count(css(".below")) == if to < 1100 { 1 } else { 0 }
  }
}
