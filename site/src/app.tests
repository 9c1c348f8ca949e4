import test_tabs { open_tab, role }

with test_tabs

test "a first visit shows every pose of every costume" {
  tab = open_tab("/")
  expect tab.count(role(:img)) == 16 and tab.is_visible(role(:img, name: "Frevo, Dance"))
}
