// What the page does when another tab has saved, and it hasn't heard.
import random
import test_tabs { BrowserTab, css, open_blank_tab, open_tab, wait }
import ./changes { Change, busy_job, make_change }
import ./sheet_reading { load_order }
import ./visits {
  change_setting, choose, hut_job, offered, open_with, set_due, start_delivery, start_paste,
  stored_job, summaries, ticked, toggle_sent,
}

with test_tabs

// A toast's text ends with its button.
const refusal =
  "Another tab changed the job, so your change wasn't made. This is the job as it is now. ×"

// Has another tab take these steps, of which this one hears nothing.
fn while_asleep(tab: BrowserTab, steps: fn(BrowserTab)) {
  keys = ["job", "replaced jobs"]
  other = open_blank_tab(browser: "other")
  for key in keys { other.store(:local, key, tab.stored(:local, key)) }
  other.visit("/")
  steps(other)
  for key in keys {
    tab.store(:local, key, other.stored(:local, key), is_heard: false)
  }

  other.close()
}

fn expect_second_sent(tab: BrowserTab) {
  tab.click("Plan")
  expect ticked(tab) == [2] and summaries(tab)[1].contains("206.7 m")
  expect load_order(tab, "Rack A", delivery: 2) == "P18 P17 P15 P14 P13 P12 P11 P10"
}

test "a tab that slept through a tick keeps the tick and the loading" {
  set_time_limit(5m)
  tab = open_tab("/")
  for mark in ["P10", "P19"] { start_delivery(tab, mark) }
  while_asleep(tab, other => toggle_sent(other, 2))
  tab.click("Schedule")
  tab.click(each("Use the nearest racks", "Undo"))
  expect_second_sent(tab)
  expect_second_sent(open_tab("/"))
  tab.reload()
  expect_second_sent(tab)
}

// The other tab's job is still saved, and this one shows it and says nothing but why.
fn expect_refused(tab: BrowserTab, steps: fn()) {
  while_asleep(tab, other => change_setting(other, "Job name", "Theirs"))
  theirs = tab.stored(:local, "job")
  steps()
  expect tab.stored(:local, "job") == theirs and tab.texts(css("h1")) == ["Theirs"]
  expect tab.texts(css(".toast")) == [refusal]
  expect tab.is_disabled("Undo") and tab.is_disabled("Redo")
}

fn expect_change_refused(kind: Change) {
  var rng = random.new(1)
  tab = open_with(busy_job())
  expect_refused(tab, () => make_change(tab, kind, busy_job(), edit rng))
}

test "no kind of change overwrites a save that its tab hasn't heard of" {
  set_time_limit(5m)
  kinds = Change.all.filter(it => not it.needs_layout and it != :reopen)
  expect_change_refused(kinds[each(0..kinds.size)])
}

// These run in Chromium.
test "nor does any that needs a pointer" {
  set_time_limit(5m)
  kinds = Change.all.filter(it => it.needs_layout)
  expect_change_refused(kinds[each(0..kinds.size)])
}

// The Shed is open, and was opened after the Hut. Undo and Redo can each go back to the Hut.
fn between_huts() -> BrowserTab {
  tab = open_with(hut_job())
  choose(tab, "Start a blank job")
  change_setting(tab, "Job name", "Shed")
  choose(tab, "Reopen Hut, with 3 panes")
  choose(tab, "Reopen Shed, with 0 panes")
  choose(tab, "Reopen Hut, with 3 panes")
  tab.click("Undo")
  wait(6s)
  tab
}

fn go_back_to_hut(tab: BrowserTab, way: Str) {
  if way == "Reopen" { choose(tab, "Reopen Hut, with 3 panes") } else { tab.click(way) }
}

test "nor does Undo, Redo or reopening a job" {
  set_time_limit(120s)
  (tab, way) = (between_huts(), each("Undo", "Redo", "Reopen"))
  expect_refused(tab, () => go_back_to_hut(tab, way))
  expect offered(tab) == ["Hut, with 3 panes"]
}

test "going back to a job doesn't lose what another tab did to it, and then left" {
  set_time_limit(120s)
  (tab, way) = (between_huts(), each("Undo", "Redo", "Reopen"))
  while_asleep(tab, other => {
    choose(other, "Reopen Hut, with 3 panes")
    set_due(other, 1, "Friday")
    choose(other, "Reopen Shed, with 0 panes")
  })

  go_back_to_hut(tab, way)
  if way != "Reopen" {
    expect tab.texts(css(".toast")) == [refusal] and tab.is_disabled(way)
    go_back_to_hut(tab, "Reopen")
  }

  expect stored_job(tab).deliveries[0].due == "Friday" and offered(tab) == ["Shed, with 0 panes"]
}

test "a refused paste keeps its text, and can be taken again" {
  tab = open_with(hut_job())
  start_paste(tab, "G1,1,900,700,6")
  expect_refused(tab, () => tab.click("Take 1 pane"))
  tab.click("Take 1 pane")
  expect stored_job(tab).name == "Theirs" and stored_job(tab).panes.map(it => it.mark) == ["G1"]
}

test "a tab doesn't report on an old job that its change would have left as it was" {
  tab = open_with(hut_job())
  tab.click("Schedule")
  expect_refused(tab, () => tab.click("Use the nearest racks"))
}
