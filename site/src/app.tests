import test_tabs { open_tab, role }

test "the page opens in the office" with test_tabs {
  tab = open_tab("/")
  expect tab.name_of(role(:img)).starts_with("Mr Bellows stands by.")
}
