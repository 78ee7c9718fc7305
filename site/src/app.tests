import test_tabs { open_tab, role }

test "the mannequin is drawn" with test_tabs {
  tab = open_tab("/")
  expect tab.color_at(role(:img, "Look 1"), 200.0, 175.0).r > 150
}
