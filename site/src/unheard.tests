// Uses each control just after a save that its tab hasn't heard of.
import test_tabs { css }
import ./page_helpers { open_with, part_row, saved }
import ./project_file
import ./sample/sample
import ./sample_helpers { part_named }

with test_tabs

test "a button for a part that has been deleted catches up, and changes nothing" {
  set_time_limit(120s)
  button = each(
    "Flip left to right",
    "Flip top to bottom",
    "Turn a quarter",
    "Snap to its attachment point",
    "Draw behind its parent",
    "More width",
  )

  var newer = sample.project()
  tab = open_with(newer)
  tab.click(part_row("Stars"))
  newer.remove_branch(part_named(newer, "Stars"))
  tab.store(:local, "project", project_file.write(newer), is_heard: false)
  tab.click(button)
  expect saved(tab) == newer and tab.count(part_row("Stars")) == 0
  expect tab.count(css(".toast, [role=alert]")) == 0
}
