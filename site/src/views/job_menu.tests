import json
import test_tabs { BrowserTab, css, open_blank_tab, open_tab, wait }
import ../sheet_reading { titles }
import ../visits {
  change_setting, choose, click_at, effect, hut_job, offered, open_with, set_due, totals,
}

with test_tabs

test "a job that's saved to a file can be opened again, and another file can't" {
  tab = open_with(hut_job())
  choose(tab, "Save to a file")
  tab.add_file("hut.json", "application/json", tab.downloads()[0].body)
  tab.add_file("other.json", "application/json", "[1]".bytes)
  choose(tab, "Start a blank job")
  expect totals(tab) == "0, 0, 0, 0, 0.0 m"
  choose(tab, "Open a file…")
  tab.drop_files(css(".drop-zone"), ["other.json"])
  expect tab.is_visible("That isn't a job that this page can read.")
  tab.drop_files(css(".drop-zone"), ["hut.json"])
  expect totals(tab) == "3, 3, 0, 0, 32.4 m" and tab.count(css("dialog")) == 0
}

test "a blank job says what to do on each screen, and Undo brings back the old one" {
  tab = open_with(hut_job())
  choose(tab, "Start a blank job")
  expect tab.is_visible("There are no panes yet. Paste them in under Schedule.")
  tab.click("Schedule")
  expect tab.is_visible("There are no panes yet. Paste your schedule to begin.")
  tab.click("Loading sheets")
  expect tab.is_visible("There are no racks yet. Add one under Plan.")
  tab.click("Undo")
  expect tab.texts(css("h1")) == ["Hut"]
}

test "undoing the floor that's on show goes back to the one below" {
  tab = open_with(hut_job())
  choose(tab, "Add a floor")
  expect tab.name_of(css("#board")) == "First floor plan"
  tab.click("Undo")
  expect tab.name_of(css("#board")) == "Ground floor plan"
}

test "a look at the sample, and then a reload, doesn't lose the job" {
  tab = open_with(hut_job())
  choose(tab, "Load the sample school")
  tab.reload()
  choose(tab, "Reopen Hut, with 3 panes")
  expect totals(tab) == "3, 3, 0, 0, 32.4 m"
}

test "the ten latest jobs are kept, and an untouched blank one isn't among them" {
  set_time_limit(120s)
  tab = open_with(Job {})
  for count in 1..=11 {
    tab.click("Settings")
    tab.type("Job name", "J{count}")
    for _ in 0..2 { choose(tab, "Start a blank job") }
  }

  tab.click("Job")
  expect tab.texts(css("[role=menuitem]")).filter(it => it.starts_with("Reopen"))
    == List.filled_by(10, at => "Reopen J{11 - at}, with 0 panes")
}

fn open_name(tab: BrowserTab) -> Text { tab.texts(css("h1"))[0] }

test "switching between two jobs leaves one copy of each, and keeps a third" {
  set_time_limit(5m)
  tab = open_tab("/")
  for name in ["Birch", "Cedar", "Dale"] {
    if name != "Birch" { choose(tab, "Load the sample school") }
    change_setting(tab, "Job name", name)
  }

  for day in 1..=12 {
    choose(tab, "Reopen {if day % 2 == 1 { "Cedar" } else { "Dale" }}, with 22 panes")
    set_due(tab, 1, "Day {day}")
  }

  tab.reload()
  expect open_name(tab) == "Dale" and tab.value("Delivery 1 due") == "Day 12"
  expect offered(tab) == ["Cedar, with 22 panes", "Birch, with 22 panes"]
  choose(tab, "Reopen Cedar, with 22 panes")
  expect tab.value("Delivery 1 due") == "Day 11"
  choose(tab, "Reopen Dale, with 22 panes")
  choose(tab, "Reopen Birch, with 22 panes")
  tab.click("Undo")
  tab.reload()
  expect open_name(tab) == "Dale"
  expect offered(tab) == ["Birch, with 22 panes", "Cedar, with 22 panes"]
}

test "jobs that were kept before they had ids stay listed, and the open one's copy doesn't appear" {
  versions = List.filled_by(4, count => { Job { ..hut_job(), panes: hut_job().panes[..count] } })

  tab = open_blank_tab()
  tab.store(:local, "job", json.encode(versions[2]))
  tab.store(:local, "replaced jobs", json.encode(versions))
  tab.visit("/")
  listed: List<Text> = ["Hut, with 0 panes", "Hut, with 1 pane", "Hut, with 3 panes"]
  expect offered(tab) == listed
  change_setting(tab, "Job name", "Shed")
  tab.reload()
  expect offered(tab) == listed
  choose(tab, "Reopen Hut, with 1 pane")
  expect offered(tab) == ["Shed, with 2 panes", "Hut, with 0 panes", "Hut, with 3 panes"]
}

test "reopening the oldest of ten jobs loses none" {
  tab = open_with(hut_job())
  ten = List.filled_by(10, at => Job { name: "J{at}" })
  tab.store(:local, "replaced jobs", json.encode(ten))
  choose(tab, "Reopen J9, with 0 panes")
  expect offered(tab) == ["Hut, with 3 panes"] + ten[..9].map(it => "{it.name}, with 0 panes")
}

test "if there's no room to keep the job that's left, the page says how to rescue it" {
  tab = open_with(hut_job())
  tab.set_storage_full(true)
  choose(tab, "Start a blank job")
  wait(1m)
  expect tab.is_visible("This browser couldn't keep Hut. Undo, and save it to a file.")
  tab.click("Undo")
  expect open_name(tab) == "Hut" and tab.count(css(".toast")) == 1
}

test "removing the top floor blocks its panes, which are then on no floor" {
  set_time_limit(120s)
  tab = open_tab("/")
  choose(tab, "Remove the top floor")
  expect effect(tab) == "Now blocked: P01, P02, P03, P04, P05, P06, P08, P09."
  tab.click("Floor sheets")
  expect titles(tab) == ["Ground floor: Delivery 1 of 1", "Not on any floor: Delivery 1 of 1"]
  expect tab.texts(css(".summary")) == ["13 panes, 257.3 m of carrying", "9 panes"]
}

test "the third floor is the last that can be added, and its openings count from 301" {
  set_time_limit(120s)
  tab = open_tab("/")
  for _ in 0..2 { choose(tab, "Add a floor") }
  expect tab.name_of(css("#board")) == "Third floor plan"
  tab.click("Job")
  expect tab.is_disabled("Add a floor")
  tab.press("escape")
  tab.click("Opening")
  click_at(tab, 5000, 2300)
  expect tab.texts(css("#board .opening")) == ["301"] and totals(tab).ends_with(", 563.3 m")
}
