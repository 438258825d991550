import test_tabs { css }
import ../rules/hut
import ../rules/job { Job }
import ../rules/job_file { read_job }
import ../visits { click_at, hut_job, open_with, walks }

with test_tabs

test "a size that's left half entered goes to its own door, and not to the next thing pressed" {
  tab = open_with(hut_job())
  tab.click("Adjust")
  click_at(tab, 5000, 9000)
  tab.type("Clear height, mm", "1200")
  click_at(tab, 5000, 13_000)
  expect walks(tab) == ["Blocked", "10.8 m", "Blocked"]
  expect tab.value("Length, mm") == "2500"
}

test "a rack's limits unplace what doesn't fit, and nonsense is turned down" {
  tab = open_with(hut_job())
  tab.click(css(".racks button"))
  tab.type("Safe load, kg", "70")
  tab.press("enter")
  expect walks(tab) == ["10.8 m", "10.8 m", "Unplaced"]
  tab.type("Length, mm", "1500")
  tab.type("Most panes", each("0", "many", ""))
  tab.press("tab")
  expect walks(tab) == ["Unplaced", "10.8 m", "10.8 m"] and tab.value("Most panes") == "12"
}

test "an opening can be renumbered, but not to a number that's taken" {
  tab = open_with(hut_job())
  tab.click("Adjust")
  click_at(tab, 5000, 1000)
  tab.type("Number", "d1")
  tab.press("enter")
  expect tab.is_visible("Door D1 is already on the drawing.") and tab.value("Number") == "1"
  tab.type("Number", " W7")
  tab.click("Trace P1")
  expect tab.is_visible("P1 to opening W7") and walks(tab)[0] == "10.8 m"
}

test "a flight that's made too low, too short or too narrow blocks the pane" {
  var job = Job { ..hut.tall_hut(), panes: [hut.glass("P1", 1600, 1000, opening: "2")] }
  job.clearance.beside = 300
  tab = open_with(job)
  tab.click("Adjust")
  click_at(tab, 5000, 6500)
  expect walks(tab) == ["13.8 m"]
  (field, size) = each(("Headroom, mm", "1620"), ("Length, mm", "2200"), ("Clear width, mm", "590"))
  tab.type(field, size)
  tab.press("enter")
  expect walks(tab) == ["Blocked"]
}

test "a size that's been typed isn't lost to a tap on the bare drawing" {
  tab = open_with(hut_job())
  tab.click("Adjust")
  click_at(tab, 5000, 9000)
  tab.type("Clear height, mm", "1200")
  tab.finger_down(css("#board"), 15_000.0, 5000.0)
  tab.finger_up()
  expect walks(tab) == ["Blocked", "10.8 m", "Blocked"]
}

test "a typed size goes to its own door, whatever is pressed next, by mouse or by finger" {
  set_time_limit(5m)
  tab = open_with(hut_job())
  tab.click("Adjust")
  click_at(tab, 5000, 9000)
  tab.type("Clear height, mm", "1200")
  (x, y) = each((15_000, 5000), (5000, 13_000), (8000, 1000), (5000, 9000))
  if each(true, false) {
    click_at(tab, x, y)
  } else {
    tab.finger_down(css("#board"), F64(x), F64(y))
    tab.finger_up()
  }

  var wanted = hut_job()
  wanted.parts[hut.door_id].shape = :door(Door { number: "D1", height: 1200 })
  expect read_job(tab.stored(:local, "job") else "") == wanted
}
