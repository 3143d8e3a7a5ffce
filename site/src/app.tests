import test_tabs { open_tab, role, wait }

with test_tabs

test "the river runs" {
  tab = open_tab("/")
  wait(1s)
  expect tab.is_visible(role(:img, "The river"))
}
