import test_tabs { BrowserTab, css, open_tab }
import ../visits { open_with, show_delivery, split_school, start_delivery }

with test_tabs

// A box may be a fraction of a pixel out, since a list scrolls by whole ones.
fn is_in_the_list(tab: BrowserTab, target: Str) -> Bool {
  (list, box) = (tab.bounding_box(css(".order ul")), tab.bounding_box(target))
  box.y > list.y - 1.0 and box.y + box.height < list.y + list.height + 1.0
}

fn heading(number: Int) -> Text { css(".order h3", text: "Delivery {number}") }

test "the list shows the pane that a delivery is started at, and the heading of one that's picked" {
  set_time_limit(240s)
  tab = open_tab("/")
  tab.resize(each(1280, 390), 720)
  for mark in ["P10", "P19"] {
    start_delivery(tab, mark)
    expect is_in_the_list(tab, "Trace {mark}")
  }

  expect not is_in_the_list(tab, heading(1))
  show_delivery(tab, 1)
  expect is_in_the_list(tab, heading(1)) and not is_in_the_list(tab, heading(2))
  tab.click("Delivery 2")
  expect is_in_the_list(tab, heading(2)) and is_in_the_list(tab, "Trace P12")
}

test "a picked delivery's heading comes before its chosen pane, each time, and the page stays put" {
  set_time_limit(240s)
  var job = split_school()
  job.deliveries[1].due = ""
  tab = open_with(job)
  tab.resize(each(1280, 390), 500)
  tab.click("Trace P18")
  tab.click("Delivery 1")
  tab.hover("Delivery 2")
  page_top = tab.bounding_box(css("h1")).y
  tab.click("Delivery 2")
  expect is_in_the_list(tab, heading(2)) and tab.bounding_box(css("h1")).y == page_top
  tab.scroll_by(css(".order ul"), 0.0, 1000.0)
  expect not is_in_the_list(tab, heading(2))
  tab.click("Delivery 2")
  expect is_in_the_list(tab, heading(2))
}
