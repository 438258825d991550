import json
import test_tabs { css, open_blank_tab, open_tab }
import ../rules/hut
import ../rules/school { sample_school }
import ../sheet_reading { rows }
import ../visits { change_pane, change_setting, figures, hut_job, open_with, totals }

with test_tabs

test "the lifting limits set the crews" {
  tab = open_with(hut_job())
  change_setting(tab, "One person alone, kg", "12")
  change_setting(tab, "Each person in a team, kg", "15")
  change_setting(tab, "Share allowed with stairs, %", "70")
  change_setting(tab, "Largest team", "3")
  expect tab.texts(css(".crews li")) == [
    "1 person: up to 12 kg, or 8.4 kg with stairs",
    "2 people: up to 30 kg, or 21 kg with stairs",
    "3 people: up to 45 kg, or 31.5 kg with stairs",
  ]

  tab.click("Schedule")
  expect tab.texts(css("tbody tr > :nth-child(6)")) == ["Lifting gear", "2 people", "2 people"]
}

test "more clearance than a door has blocks it" {
  tab = open_with(Job { ..hut_job(), panes: [hut.glass("P1", 2000, 1500)] })
  (field, most) =
    each(("Room all round the glass, mm", 450), ("Extra height when carried, mm", 550))
  change_setting(tab, field, "{most}")
  expect totals(tab).starts_with("1, 1, 0")
  change_setting(tab, field, "{most + 1}")
  expect totals(tab).starts_with("1, 0, 1")
}

test "the drawing can't be made too small for what's on it" {
  tab = open_with(hut_job())
  change_setting(tab, "Drawing depth, m", "12")
  expect tab.is_visible("That would cut off part of the drawing.")
  expect tab.value("Drawing depth, m") == "15" and tab.is_disabled("Undo")
  change_setting(tab, "Drawing width, m", "12")
  tab.click("Plan")
  expect tab.attribute(css("#board"), "viewBox") == "0 0 12000 15000"
}

// Four people may lift 80 kg on the level and 64 kg on stairs, where five may lift 80.
test "a pane that's too heavy for the largest team on stairs stays on its own floor" {
  set_time_limit(120s)
  tab = open_tab("/")
  change_pane(tab, "P10", width: 1800, height: 1300, thickness: 12)
  tab.click("P10")
  expect figures(tab) == ["70.2 kg", "4 people", "29.6 m"]
  change_pane(tab, "P01", width: 1800, height: 1300, thickness: 12)
  tab.click("P01")
  expect figures(tab) == ["70.2 kg", "Lifting gear", "Blocked"]
  expect tab.texts(css(".finding")) == ["It's too heavy for any crew on stairs."]
  tab.click("Loading sheets")
  expect rows(tab, "Rack B").last() == "9 P01 1800 × 1300 × 12 70.2 kg 101 1 No clear route yet"
  change_setting(tab, "Largest team", "5")
  tab.click("Plan")
  expect figures(tab) == ["70.2 kg", "5 people", "43.8 m"]
}

const gear_room = "Room all round with lifting gear, mm"

test "lifting gear needs its own room, and Undo brings that back with the block" {
  set_time_limit(120s)
  var job = sample_school()
  for edit part in job.parts {
    if edit part.shape is :door(door) and door.number is "D4" | "D5" { door.width = 500 }
  }

  tab = open_with(job)
  change_pane(tab, "P19", width: 2000, height: 1200, thickness: 40)
  tab.click("P19")
  expect figures(tab) == ["240.0 kg", "Lifting gear", "Blocked"]
  change_setting(tab, gear_room, "150")
  tab.click("Plan")
  expect figures(tab) == ["240.0 kg", "Lifting gear", "16.8 m"]
  tab.click("Undo")
  expect figures(tab) == ["240.0 kg", "Lifting gear", "Blocked"]
  tab.click("Settings")
  expect tab.value(gear_room) == "300"
}

// The hut's door is 900 mm wide, and its ordinary room is 250.
test "a pane on lifting gear keeps the larger of the two rooms, and its spare is on top of that" {
  (entered, kept) = each((125, 250), (400, 400))
  tab = open_with(Job { ..hut_job(), panes: [hut.glass("P1", 2400, 1400)] })
  change_setting(tab, gear_room, "{entered}")
  tab.click("Floor sheets")
  expect tab.texts(css("tbody tr > :last-child")) == ["Door D1, with {450 - kept} mm to spare."]
  expect tab.has_text(css(".basis"), "250 mm all round, or {kept} mm with lifting gear")
}

test "the gear's room is from 125 to 600 mm" {
  (entered, is_taken) = each((124, false), (125, true), (600, true), (601, false))
  tab = open_with(hut_job())
  change_setting(tab, gear_room, "{entered}")
  expect tab.is_disabled("Undo") != is_taken
}

test "a job that was saved with no room for lifting gear opens with 300 mm" {
  saved = json.encode(hut_job()).replace(`,"beside_gear":300`, "")
  expect not saved.contains("gear")
  tab = open_blank_tab()
  tab.store(:local, "job", saved)
  tab.visit("/")
  tab.click("Settings")
  expect tab.value("Job name") == "Hut" and tab.value(gear_room) == "300"
}

test "a pane that's too long for one person takes two, and has the same walk" {
  set_time_limit(120s)
  tab = open_tab("/")
  tab.click("Trace P05")
  for (longest, crew) in [("1100", "2 people"), ("1200", "1 person")] {
    change_setting(tab, "Longest pane for one, mm", longest)
    tab.click("Plan")
    expect figures(tab) == ["17.3 kg", crew, "33.9 m"]
  }
}

test "a job's name can't be blank" {
  tab = open_tab("/")
  change_setting(tab, "Job name", "  ")
  expect tab.texts(css("h1")) == ["Alder Road Primary School"] and tab.is_disabled("Undo")
  expect tab.value("Job name") == "Alder Road Primary School"
}
