import test_tabs { css, open_tab, wait }

test "time passes" with test_tabs {
  tab = open_tab("/")
  wait(2500ms)
  expect tab.texts(css("h1")) == ["Day 1, 07:00"]
}
