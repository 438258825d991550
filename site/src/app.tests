import test_tabs { css, open_blank_tab, open_tab }
import ./rules/school { sample_school }
import ./sheet_reading { load_order, titles }
import ./visits { figures, hut_job, open_with, split_school, start_paste, totals }

with test_tabs

test "each floor of the sample school has its own openings and racks" {
  tab = open_tab("/")
  expect tab.texts(css("#board .opening")).join(" ") == "1 2 3 4 5 6 7 8 9 10 11 12 13"
  expect tab.texts(css("#board .rack")) == ["A", "B", "C"]
  tab.click("First floor")
  expect tab.texts(css("#board .opening")).join(" ") == "101 102 103 104 105 106 107 108 109"
  expect tab.count(css("#board .rack")) == 0
}

test "every screen fits a phone" {
  set_time_limit(120s)
  tab = open_with(each(sample_school(), split_school()))
  tab.resize(390, 800)
  for screen in Screen.all {
    tab.click(screen.label)
    expect not tab.overflows_horizontally(css("html"))
  }
}

test "a saved job that can't be read gives way to the sample, and the page says so" {
  tab = open_blank_tab()
  tab.store(:local, "job", `{"parts": [], "floor_count": 9}`)
  tab.visit("/")
  expect tab.is_visible("The job that was saved here couldn't be read, so this is the sample.")
}

test "nothing that's pressed or typed breaks the page" {
  set_time_limit(120s)
  tab = open_with(hut_job())
  tab.run_random_steps(80)
  expect tab.count(css("h1")) == 1
}

test "README.md's example runs as it's shown" {
  set_time_limit(120s)
  tab = open_tab("/")
  lines = """
    Mark,Opening,Width,Height,Thickness,Qty
    W1,1,1200,900,6,2
    W2,101,1800,1200,8,1
    W3,10,2800,2000,10.8,1
    """
  start_paste(tab, lines)
  tab.click("Take 4 panes")
  expect totals(tab) == "4, 4, 0, 0, 115.7 m"
  tab.click("Plan")
  carries = ["W1/1", "W1/2", "W2", "W3"].map(mark => {
    tab.click("Trace {mark}")
    figures(tab)[1..].join(", ")
  })

  expect carries
    == ["1 person, 27.7 m", "1 person, 27.7 m", "3 people, 43.8 m", "Lifting gear, 16.5 m"]
  expect load_order(tab, "Rack B") == "W2 W1/2 W1/1" and load_order(tab, "Rack C") == "W3"
  tab.click("Loading sheets")
  expect titles(tab) == ["Rack B: Delivery 1 of 1", "Rack C: Delivery 1 of 1"]
  tab.click("Floor sheets")
  expect titles(tab) == ["Ground floor: Delivery 1 of 1", "First floor: Delivery 1 of 1"]
}
