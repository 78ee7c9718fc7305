import test_tabs { open_tab, role }

test "the mannequin is drawn" with test_tabs {
  tab = open_tab("/")
  expect tab.color_at(role(:img, "The mannequin"), 160.0, 120.0).r > 230
}
