import test_tabs { open_tab, role }

test "both gorillas are there to begin with" with test_tabs {
  expect open_tab("/").count(role(:img)) == 2
}
