// What the page does when another tab has saved, and it hasn't heard.
import test_tabs { BrowserTab, css, open_blank_tab, open_tab }
import ./visits { start_delivery, summaries, ticked, toggle_sent }

with test_tabs

// Has another tab take these steps, of which this one hears nothing.
fn while_asleep(tab: BrowserTab, steps: fn(BrowserTab)) {
  keys = ["job", "replaced jobs"]
  other = open_blank_tab(browser: "other")
  for key in keys { other.store(:local, key, tab.stored(:local, key)) }
  other.visit("/")
  steps(other)
  for key in keys {
    tab.store(:local, key, other.stored(:local, key), is_heard: false)
  }

  other.close()
}

fn expect_second_sent(tab: BrowserTab) {
  tab.click("Plan")
  expect ticked(tab) == [2] and summaries(tab)[1].contains("206.7 m")
  tab.click("Loading sheets")
  expect tab.texts(css("[aria-label='Rack A, delivery 2'] tbody tr > :nth-child(2)")).join(" ")
    == "P18 P17 P15 P14 P13 P12 P11 P10"
}

test "a tab that slept through a tick keeps the tick and the loading" {
  set_time_limit(5m)
  tab = open_tab("/")
  for mark in ["P10", "P19"] { start_delivery(tab, mark) }
  while_asleep(tab, other => toggle_sent(other, 2))
  tab.click("Schedule")
  tab.click(each("Use the nearest racks", "Undo"))
  expect_second_sent(tab)
  expect_second_sent(open_tab("/"))
  tab.reload()
  expect_second_sent(tab)
}
