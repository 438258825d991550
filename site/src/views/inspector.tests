import test_tabs { BrowserTab, css }
import ../rules/hut
import ../rules/job { Job }
import ../rules/school { sample_school }
import ../sheet_reading { opening_on_sheet }
import ../visits {
  click_at, effect, enter, hut_job, open_with, start_paste, stored_job, totals, walks,
}

with test_tabs

test "a size that's left half entered goes to its own door, and not to the next thing pressed" {
  tab = open_with(hut_job())
  tab.click("Adjust")
  click_at(tab, 5000, 9000)
  tab.type("Clear height, mm", "1200")
  click_at(tab, 5000, 13_000)
  expect walks(tab) == ["Blocked", "10.8 m", "Blocked"]
  expect tab.value("Length, mm") == "2500"
}

test "a rack's limits unplace what doesn't fit, and nonsense is turned down" {
  tab = open_with(hut_job())
  tab.click(css(".racks button"))
  enter(tab, "Safe load, kg", "70")
  expect walks(tab) == ["10.8 m", "10.8 m", "Unplaced"]
  tab.type("Length, mm", "1500")
  tab.type("Most panes", each("0", "many", ""))
  tab.press("tab")
  expect walks(tab) == ["Unplaced", "10.8 m", "10.8 m"] and tab.value("Most panes") == "12"
}

test "an opening can be renumbered, but not to a number that's taken" {
  tab = open_with(hut_job())
  tab.click("Adjust")
  click_at(tab, 5000, 1000)
  enter(tab, "Number", "d1")
  expect tab.is_visible("Door D1 is already on the drawing.") and tab.value("Number") == "1"
  tab.type("Number", " W7")
  tab.click("Trace P1")
  expect tab.texts(css("#board .opening")) == ["W7"]
  expect tab.is_visible("P1 to opening 1") and walks(tab)[0] == "No opening"
}

test "openings can be drawn in any order and numbered afterward" {
  set_time_limit(120s)
  tab = open_with(sample_school())
  start_paste(tab, "N1,14,1200,900,6,C\nN2,15,600,900,6,C")
  tab.click("Replace the present schedule")
  tab.click("Put unplaced panes on the nearest rack")
  for control in ["Take 2 panes", "Plan", "Opening"] { tab.click(control) }
  click_at(tab, 32_700, 3000)
  expect tab.value("Number") == "14"
  enter(tab, "Number", "15")
  tab.click("Trace N1")
  expect tab.is_visible("N1 to opening 14") and tab.is_visible("Opening 14 isn't on the drawing.")
  tab.click("Opening")
  click_at(tab, 31_500, 2300)
  expect tab.value("Number") == "14" and walks(tab)[22..] == ["17.6 m", "17.3 m"]
  expect opening_on_sheet(tab, "Rack C", "N1") == "14"
    and opening_on_sheet(tab, "Rack C", "N2") == "15"
  tab.click("Download CSV")
  csv = tab.downloads()[0].text()
  expect csv.contains(",N1,14,") and csv.contains(",N2,15,")
}

test "a renumbered opening's pane has no opening until one has its number again" {
  set_time_limit(120s)
  tab = open_with(sample_school())
  tab.click("Adjust")
  click_at(tab, 5000, 2000)
  enter(tab, "Number", "77")
  expect effect(tab) == "Now blocked: P10." and totals(tab) == "22, 19, 2, 1, 533.7 m"
  expect opening_on_sheet(tab, "Rack A", "P10") == "1"
  tab.click("Plan")
  enter(tab, "Number", "1")
  expect walks(tab)[9] == "29.6 m"
}

test "a flight that's made too low, too short or too narrow blocks the pane" {
  var job = Job { ..hut.tall_hut(), panes: [hut.glass("P1", 1600, 1000, opening: "2")] }
  job.clearance.beside = 300
  tab = open_with(job)
  tab.click("Adjust")
  click_at(tab, 5000, 6500)
  expect walks(tab) == ["13.8 m"]
  (field, size) = each(("Headroom, mm", "1620"), ("Length, mm", "2200"), ("Clear width, mm", "590"))
  enter(tab, field, size)
  expect walks(tab) == ["Blocked"]
}

test "a size that's been typed isn't lost to a tap on the bare drawing" {
  tab = open_with(hut_job())
  tab.click("Adjust")
  click_at(tab, 5000, 9000)
  tab.type("Clear height, mm", "1200")
  tab.finger_down(css("#board"), 15_000.0, 5000.0)
  tab.finger_up()
  expect walks(tab) == ["Blocked", "10.8 m", "Blocked"]
}

test "a typed size goes to its own door, whatever is pressed next, by mouse or by finger" {
  set_time_limit(5m)
  tab = open_with(hut_job())
  tab.click("Adjust")
  click_at(tab, 5000, 9000)
  tab.type("Clear height, mm", "1200")
  (x, y) = each((15_000, 5000), (5000, 13_000), (8000, 1000), (5000, 9000))
  if each(true, false) {
    click_at(tab, x, y)
  } else {
    tab.finger_down(css("#board"), F64(x), F64(y))
    tab.finger_up()
  }

  var wanted = hut_job()
  wanted.parts[hut.door_id].shape = :door(Door { number: "D1", height: 1200 })
  expect stored_job(tab) == wanted
}

test "a lower safe load unplaces the pane that would overload the rack" {
  set_time_limit(120s)
  tab = open_with(sample_school())
  tab.click(css(".racks button:nth-child(3)"))
  enter(tab, "Safe load, kg", "300")
  expect effect(tab) == "Now unplaced: P22." and totals(tab).ends_with(", 555.8 m")
  expect tab.texts(css(".racks .muted"))[2] == "3 of 6 panes, 299.1 kg"
  tab.click("Trace P22")
  expect tab.texts(css(".finding")) == ["It would overload Rack C."]
}

test "an opening's number can't be blank" {
  set_time_limit(120s)
  tab = open_with(sample_school())
  tab.click("Adjust")
  click_at(tab, 5000, 2000)
  enter(tab, "Number", "  ")
  expect tab.is_visible("An opening needs a number.")
  expect tab.value("Number") == "1" and tab.is_disabled("Undo")
}
