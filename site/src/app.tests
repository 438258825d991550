import test_tabs { css, open_blank_tab, open_tab }
import ./rules/school { sample_school }
import ./visits { hut_job, open_with, split_school }

with test_tabs

test "each floor of the sample school has its own openings and racks" {
  tab = open_tab("/")
  expect tab.texts(css("#board .opening")).join(" ") == "1 2 3 4 5 6 7 8 9 10 11 12 13"
  expect tab.texts(css("#board .rack")) == ["A", "B", "C"]
  tab.click("First floor")
  expect tab.texts(css("#board .opening")).join(" ") == "101 102 103 104 105 106 107 108 109"
  expect tab.count(css("#board .rack")) == 0
}

test "every screen fits a phone" {
  set_time_limit(120s)
  tab = open_with(each(sample_school(), split_school()))
  tab.resize(390, 800)
  for screen in Screen.all {
    tab.click(screen.label)
    expect not tab.overflows_horizontally(css("html"))
  }
}

test "a saved job that can't be read gives way to the sample, and the page says so" {
  tab = open_blank_tab()
  tab.store(:local, "job", `{"parts": [], "floor_count": 9}`)
  tab.visit("/")
  expect tab.is_visible("The job that was saved here couldn't be read, so this is the sample.")
}

test "nothing that's pressed or typed breaks the page" {
  set_time_limit(120s)
  tab = open_with(hut_job())
  tab.run_random_steps(80)
  expect tab.count(css("h1")) == 1
}
