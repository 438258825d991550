import test_tabs { css, open_tab }

with test_tabs

test "each floor of the sample school has its own openings and racks" {
  tab = open_tab("/")
  expect tab.texts(css("#board .opening")).join(" ") == "1 2 3 4 5 6 7 8 9 10 11 12 13"
  expect tab.texts(css("#board .rack")) == ["A", "B", "C"]
  tab.click("First floor")
  expect tab.texts(css("#board .opening")).join(" ") == "101 102 103 104 105 106 107 108 109"
  expect tab.count(css("#board .rack")) == 0
}
