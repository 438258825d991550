import random
import test_tabs { BrowserTab, css, wait }
import ./rules/hut { glass }
import ./visits { click_at, hut_job, open_with, point, walks }

with test_tabs

test "a building can be drawn from nothing" {
  tab = open_with(Job { width_m: 20, depth_m: 15, panes: [glass("P1", 2000, 1000)] })
  tab.click("Wall")
  corners = [(1000, 1000), (11_000, 1000), (11_000, 9000), (1000, 9000)]
  for at in 0..4 { visits.drag(tab, corners[at], corners[(at + 1) % 4]) }
  tab.click("Add rack")
  click_at(tab, 5000, 13_000)
  expect walks(tab) == ["No opening"]
  tab.click("Opening")
  click_at(tab, 5000, 1300)
  tab.click("Trace P1")
  expect tab.is_visible("No door or stairs lead from Rack A to opening 1.")
  tab.click("Door")
  click_at(tab, 5000, 8800)
  expect walks(tab) == ["11.3 m"]
  expect tab.texts(css(".racks button")) == ["Rack A 11.3 m carried 1 of 12 panes, 50.0 kg"]
}

test "the building only moves with Adjust, where a wall can be stretched too" {
  tab = open_with(hut_job())
  visits.drag(tab, (8000, 1000), (8000, 2000))
  expect tab.is_disabled("Undo")
  tab.click("Adjust")
  visits.drag(tab, (8000, 1000), (8000, 2000))
  expect walks(tab) == ["9.8 m", "9.8 m", "9.8 m"]
  visits.drag(tab, (11_000, 2000), (13_000, 2500))
  expect tab.texts(css("#board .length")) == ["12000 mm"]
}

test "what can't be placed says why, and a double click adds one door" {
  tab = open_with(hut_job())
  tab.click("Stairs")
  click_at(tab, 8000, 5000)
  expect tab.is_visible("Stairs need a floor above. Add one from the Job menu.")
  tab.click("Door")
  point(tab, 8000, 8800)
  tab.double_click(css("#board"))
  expect tab.is_visible("That has to go in a free part of a wall.")
  expect tab.texts(css("#board .note")) == ["D1", "D2", "3 m"] and tab.is_disabled("Zoom out")
}

test "a click near the end of the selected wall doesn't shorten it" {
  tab = open_with(hut_job())
  tab.click("Adjust")
  click_at(tab, 8000, 1000)
  click_at(tab, 10_650, 1000)
  expect tab.texts(css("#board .length")) == ["10000 mm"]
}

test "clicks with Adjust change nothing, on or near any part" {
  set_time_limit(5m)
  job = hut.tall_hut()
  tab = open_with(job)
  tab.click("Adjust")
  var rng = random.new(1)
  for part in job.parts.filter(it => it.floor == 0) {
    for _ in 0..3 {
      click_at(tab, part.end().x + rng.between(-300, 300), part.end().y + rng.between(-300, 300))
      expect tab.count(css(".inspector")) == 1 and tab.is_disabled("Undo")
    }
  }
}

// The crosshair starts in the middle of the hut's sheet.
const first_aim = (10_000, 7500)

fn aim(tab: BrowserTab, from: (Int, Int), to: (Int, Int)) {
  for (mm, back, forth) in [(to.0 - from.0, "left", "right"), (to.1 - from.1, "up", "down")] {
    arrow = if mm < 0 { back } else { forth }
    for _ in 0..mm.abs() / 2000 { tab.press("shift+{arrow}") }
    for _ in 0..mm.abs() % 2000 / 250 { tab.press(arrow) }
  }
}

test "a door's size can be read and changed with only the keys" {
  tab = open_with(hut_job())
  tab.press_in("Adjust", "enter")
  tab.press_in("Point with the keys", "enter")
  aim(tab, first_aim, (5000, 9000))
  tab.press("enter")
  expect tab.value("Clear height, mm") == "2050"
  tab.type("Clear height, mm", "1200")
  tab.press("enter")
  expect walks(tab) == ["Blocked", "10.8 m", "Blocked"]
}

test "whatever a tool does by mouse, it does by the keys" {
  set_time_limit(5m)
  chosen = Tool.all[each(0..Tool.all.size)]
  tab = open_with(hut.tall_hut())

  // These take the rack, a wall, and then that wall's end.
  strokes = [
    ((5000, 13_000), (7000, 12_000)), ((8000, 9000), (8000, 8750)),
    ((11_000, 8750), (11_500, 8750)),
  ]

  for (from, to) in strokes {
    if from == strokes[0].0 or chosen != :adjust { tab.click(chosen.label) }
    visits.drag(tab, from, to)
  }

  by_mouse = tab.stored(:local, "job")
  while not tab.is_disabled("Undo") { tab.click("Undo") }
  expect tab.stored(:local, "job") != by_mouse

  var aimed = first_aim
  for (from, to) in strokes {
    if from == strokes[0].0 or chosen != :adjust { tab.press_in(chosen.label, "enter") }
    tab.press_in("Point with the keys", "enter")
    for target in [from, to] {
      aim(tab, aimed, target)
      aimed = target
      tab.press("enter")
    }
  }

  expect tab.stored(:local, "job") == by_mouse
}

test "a drag by the keys is dropped by Escape or by leaving the drawing" {
  tab = open_with(hut_job())
  tab.press_in("Point with the keys", "enter")
  aim(tab, first_aim, (5000, 13_000))
  for key in ["enter", "down"] { tab.press(key) }
  wait(200ms)
  expect walks(tab)[0] == "11.0 m"
  way_out = each("escape", "tab")
  tab.press(way_out)
  expect walks(tab)[0] == "10.8 m" and tab.is_disabled("Undo")
  expect tab.count(css(".crosshair")) == (if way_out == "escape" { 1 } else { 0 })
}
