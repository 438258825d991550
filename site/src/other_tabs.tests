// What the page does when it's open in two tabs, whether or not one has heard of the other's saves.
import random
import test_tabs { BrowserTab, css, open_blank_tab, open_tab, wait }
import ./changes { Change, busy_job, make_change }
import ./rules/job { Job }
import ./sent_deliveries { expect_refused_as_sent, sent_hut }
import ./sheet_reading { load_order }
import ./visits {
  change_setting, choose, drag, first_panes, hut_job, join_delivery, offered, open_with, set_due,
  start_delivery, start_paste, stored_job, summaries, ticked, toggle_sent, totals, two_deliveries,
}

with test_tabs

// A toast's text ends with its button.
const outdated_refusal =
  "Another tab changed the job, so your change wasn't made. This is the job as it is now. ×"

// Has another tab take these steps, of which this one hears nothing.
fn while_asleep(tab: BrowserTab, steps: fn(BrowserTab)) {
  keys = ["job", "replaced jobs"]
  other = open_blank_tab(browser: "other")
  for key in keys { other.store(:local, key, tab.stored(:local, key)) }
  other.visit("/")
  steps(other)
  for key in keys {
    tab.store(:local, key, other.stored(:local, key), is_heard: false)
  }

  other.close()
}

fn expect_second_sent(tab: BrowserTab) {
  tab.click("Plan")
  expect ticked(tab) == [2] and summaries(tab)[1].contains("206.7 m")
  expect load_order(tab, "Rack A", delivery: 2) == "P18 P17 P15 P14 P13 P12 P11 P10"
}

test "a tab that slept through a tick keeps the tick and the loading" {
  set_time_limit(5m)
  tab = open_tab("/")
  for mark in ["P10", "P19"] { start_delivery(tab, mark) }
  while_asleep(tab, other => toggle_sent(other, 2))
  tab.click("Schedule")
  tab.click(each("Use the nearest racks", "Undo"))
  expect_second_sent(tab)
  expect_second_sent(open_tab("/"))
  tab.reload()
  expect_second_sent(tab)
}

// The other tab's job is still saved, and this one shows it and says nothing but why.
fn expect_refused_as_outdated(tab: BrowserTab, steps: fn()) {
  while_asleep(tab, other => change_setting(other, "Job name", "Theirs"))
  theirs = tab.stored(:local, "job")
  steps()
  expect tab.stored(:local, "job") == theirs and tab.texts(css("h1")) == ["Theirs"]
  expect tab.texts(css(".toast")) == [outdated_refusal]
  expect tab.is_disabled("Undo") and tab.is_disabled("Redo")
}

fn expect_change_refused(kind: Change) {
  var rng = random.new(1)
  tab = open_with(busy_job())
  expect_refused_as_outdated(tab, () => make_change(tab, kind, busy_job(), edit rng))
}

test "no change by a button, a field or a key overwrites a save that its tab hasn't heard of" {
  set_time_limit(5m)
  kinds = Change.all.filter(it => not it.needs_layout and it != :reopen)
  expect_change_refused(kinds[each(0..kinds.size)])
}

// These run in Chromium.
test "no change that needs a pointer overwrites a save that its tab hasn't heard of" {
  set_time_limit(5m)
  kinds = Change.all.filter(it => it.needs_layout)
  expect_change_refused(kinds[each(0..kinds.size)])
}

// The Shed is open, and was opened after the Hut. Undo and Redo can each go back to the Hut.
fn between_huts() -> BrowserTab {
  tab = open_with(hut_job())
  choose(tab, "Start a blank job")
  change_setting(tab, "Job name", "Shed")
  choose(tab, "Reopen Hut, with 3 panes")
  choose(tab, "Reopen Shed, with 0 panes")
  choose(tab, "Reopen Hut, with 3 panes")
  tab.click("Undo")
  wait(6s)
  tab
}

fn go_back_to_hut(tab: BrowserTab, way: Str) {
  if way == "Reopen" { choose(tab, "Reopen Hut, with 3 panes") } else { tab.click(way) }
}

test "no Undo, Redo or reopening of a job overwrites a save that its tab hasn't heard of" {
  set_time_limit(120s)
  (tab, way) = (between_huts(), each("Undo", "Redo", "Reopen"))
  expect_refused_as_outdated(tab, () => go_back_to_hut(tab, way))
  expect offered(tab) == ["Hut, with 3 panes"]
}

test "going back to a job doesn't lose what another tab did to it, and then left" {
  set_time_limit(120s)
  (tab, way) = (between_huts(), each("Undo", "Redo", "Reopen"))
  while_asleep(tab, other => {
    choose(other, "Reopen Hut, with 3 panes")
    set_due(other, 1, "Friday")
    choose(other, "Reopen Shed, with 0 panes")
  })

  go_back_to_hut(tab, way)
  if way != "Reopen" {
    expect tab.texts(css(".toast")) == [outdated_refusal] and tab.is_disabled(way)
    go_back_to_hut(tab, "Reopen")
  }

  expect stored_job(tab).deliveries[0].due == "Friday" and offered(tab) == ["Shed, with 0 panes"]
}

test "a refused paste keeps its text, and can be taken again" {
  tab = open_with(hut_job())
  start_paste(tab, "G1,1,900,700,6")
  expect_refused_as_outdated(tab, () => tab.click("Take 1 pane"))
  tab.click("Take 1 pane")
  expect stored_job(tab).name == "Theirs" and stored_job(tab).panes.map(it => it.mark) == ["G1"]
}

test "a tab doesn't report on an old job that its change would have left as it was" {
  tab = open_with(hut_job())
  tab.click("Schedule")
  expect_refused_as_outdated(tab, () => tab.click("Use the nearest racks"))
}

test "Undo can't erase what another tab has done" {
  tab = open_with(hut_job())
  drag(tab, (5000, 13_000), (5000, 14_000))
  drag(open_tab("/"), (5000, 14_000), (5000, 13_500))
  expect totals(tab) == "3, 3, 0, 0, 33.9 m" and tab.is_disabled("Undo")
}

test "however a job is replaced, and in whichever tab, it can be reopened as it was" {
  set_time_limit(5m)
  mine = Job { ..hut_job(), name: "Mine" }
  tab = open_with(mine)
  other = open_tab("/")
  var rng = random.new(1)
  make_change(other, each(:start_blank, :load_sample, :reopen, :open_file), mine, edit rng)
  choose(other, "Start a blank job")
  other.close()
  choose(tab, "Reopen Mine, with 3 panes")
  expect stored_job(tab) == mine
}

test "a note that's being typed goes to its own delivery, though another tab renumbers them" {
  tab = open_with(two_deliveries())
  start_delivery(tab, "P3")
  tab.type("Delivery 3 due", "Friday")
  join_delivery(open_tab("/"), 2)
  tab.press("enter")
  expect tab.texts(css(".order h3")) == ["Delivery 1", "Delivery 2 Friday"]
  expect first_panes(tab) == ["P1", "P3"]
}

// Both tabs have the dialog for P1 open.
fn open_twice() -> (BrowserTab, BrowserTab) {
  (tab, other) = (open_with(hut_job()), open_tab("/"))
  for either in [tab, other] {
    for button in ["Schedule", "Change P1"] { either.click(button) }
  }

  (tab, other)
}

fn save_field(tab: BrowserTab, field: Str, value: Str) {
  tab.type(field, value)
  tab.click("Save")
}

test "saving a pane's height doesn't put back a width that another tab has corrected" {
  (tab, other) = open_twice()
  save_field(other, "Width, mm", "1234")
  save_field(tab, "Height, mm", "777")
  expect tab.is_visible("1234 × 777 × 10")
}

test "two tabs that change different things about a pane both have their way" {
  set_time_limit(5m)
  entries = [
    ("Opening number", "7"),
    ("Width, mm", "1234"),
    ("Height, mm", "777"),
    ("Glass, mm", "8.25"),
    ("Place in the fitting order", "3"),
  ]
  first = each(0..5)
  (theirs, ours) = (entries[first], entries[(first + 1) % 5])
  (tab, other) = open_twice()
  save_field(other, theirs.0, theirs.1)
  save_field(tab, ours.0, ours.1)
  other.click("Change P1")
  expect other.value(theirs.0) == theirs.1 and other.value(ours.0) == ours.1
}

test "a form that was open when another tab ticked the delivery is refused too" {
  var job = sent_hut()
  job.deliveries[1].is_sent = false
  tab = open_with(job)
  for button in ["Schedule", "Change P3"] { tab.click(button) }
  tab.type("Width, mm", "600")
  toggle_sent(open_tab("/"), 2)
  for button in ["Save", "Cancel"] { tab.click(button) }
  expect_refused_as_sent(tab)
}

test "pasted panes join a last delivery that isn't sent, though another tab has only just ticked" {
  var job = sent_hut()
  job.deliveries[1].is_sent = false
  tab = open_with(job)
  start_paste(tab, "R1,1,500,500,8")
  expect tab.is_checked("Replace the present schedule")
  toggle_sent(open_tab("/"), 2)
  expect tab.texts(css(".deliveries"))
    == ["Delivery 2 was sent, so the schedule can't be replaced. These panes will join delivery 3."]

  tab.click("Take 1 pane")
  pasted = stored_job(tab)
  expect pasted.only(1) == sent_hut().only(1)
  expect pasted.only(2).panes.map(it => "{it.mark} {it.rack else "-"}") == ["P7 A", "R1 A"]
}
