import random
import test_tabs { BrowserTab, css, wait }
import ./rules/geometry { Rect }
import ./rules/hut { glass }
import ./rules/outside
import ./rules/school { sample_school }
import ./visits { click_at, enter, hut_job, open_with, point, stored_job, totals, walks }

with test_tabs

test "a building can be drawn from nothing" {
  tab = open_with(Job { width_m: 20, depth_m: 15, panes: [glass("P1", 2000, 1000)] })
  tab.click("Wall")
  corners = [(1000, 1000), (11_000, 1000), (11_000, 9000), (1000, 9000)]
  for at in 0..4 { visits.drag(tab, corners[at], corners[(at + 1) % 4]) }
  tab.click("Add rack")
  click_at(tab, 5000, 13_000)
  expect walks(tab) == ["No opening"]
  tab.click("Opening")
  click_at(tab, 5000, 1300)
  tab.click("Trace P1")
  expect tab.is_visible("No door or stairs lead from Rack A to opening 1.")
  tab.click("Door")
  click_at(tab, 5000, 8800)
  expect walks(tab) == ["11.3 m"]
  expect tab.texts(css(".racks button")) == ["Rack A 11.3 m carried 1 of 12 panes, 50.0 kg"]
}

test "the building only moves with Adjust, where a wall can be stretched too" {
  tab = open_with(hut_job())
  visits.drag(tab, (8000, 1000), (8000, 2000))
  expect tab.is_disabled("Undo")
  tab.click("Adjust")
  visits.drag(tab, (8000, 1000), (8000, 2000))
  expect walks(tab) == ["9.8 m", "9.8 m", "9.8 m"]
  visits.drag(tab, (11_000, 2000), (13_000, 2500))
  expect tab.texts(css("#board .length")) == ["12000 mm"]
}

test "what can't be placed says why, and a double click adds one door" {
  tab = open_with(hut_job())
  tab.click("Stairs")
  click_at(tab, 8000, 5000)
  expect tab.is_visible("Stairs need a floor above. Add one from the Job menu.")
  tab.click("Door")
  point(tab, 8000, 8800)
  tab.double_click(css("#board"))
  expect tab.is_visible("That has to go in a free part of a wall.")
  expect tab.texts(css("#board .note")) == ["D1", "D2", "3 m"] and tab.is_disabled("Zoom out")
}

test "a click near the end of the selected wall doesn't shorten it" {
  tab = open_with(hut_job())
  tab.click("Adjust")
  click_at(tab, 8000, 1000)
  click_at(tab, 10_650, 1000)
  expect tab.texts(css("#board .length")) == ["10000 mm"]
}

test "clicks with Adjust change nothing, on or near any part" {
  set_time_limit(5m)
  job = hut.tall_hut()
  tab = open_with(job)
  tab.click("Adjust")
  var rng = random.new(1)
  for part in job.parts.filter(it => it.floor == 0) {
    for _ in 0..3 {
      click_at(tab, part.end().x + rng.between(-300, 300), part.end().y + rng.between(-300, 300))
      expect tab.count(css(".inspector")) == 1 and tab.is_disabled("Undo")
    }
  }
}

// The crosshair starts in the middle of the hut's sheet.
const first_aim = (10_000, 7500)

fn aim(tab: BrowserTab, from: (Int, Int), to: (Int, Int)) {
  for (mm, back, forth) in [(to.0 - from.0, "left", "right"), (to.1 - from.1, "up", "down")] {
    arrow = if mm < 0 { back } else { forth }
    for _ in 0..mm.abs() / 2000 { tab.press("shift+{arrow}") }
    for _ in 0..mm.abs() % 2000 / 250 { tab.press(arrow) }
  }
}

test "a door's size can be read and changed with only the keys" {
  tab = open_with(hut_job())
  tab.press_in("Adjust", "enter")
  tab.press_in("Point with the keys", "enter")
  aim(tab, first_aim, (5000, 9000))
  tab.press("enter")
  expect tab.value("Clear height, mm") == "2050"
  enter(tab, "Clear height, mm", "1200")
  expect walks(tab) == ["Blocked", "10.8 m", "Blocked"]
}

test "whatever a tool does by mouse, it does by the keys" {
  set_time_limit(5m)
  chosen = Tool.all[each(0..Tool.all.size)]
  tab = open_with(hut.tall_hut())

  // These take the rack, a wall, and then that wall's end.
  strokes = [
    ((5000, 13_000), (7000, 12_000)), ((8000, 9000), (8000, 8750)),
    ((11_000, 8750), (11_500, 8750)),
  ]

  for (from, to) in strokes {
    if from == strokes[0].0 or chosen != :adjust { tab.click(chosen.label) }
    visits.drag(tab, from, to)
  }

  by_mouse = tab.stored(:local, "job")
  while not tab.is_disabled("Undo") { tab.click("Undo") }
  expect tab.stored(:local, "job") != by_mouse

  var aimed = first_aim
  for (from, to) in strokes {
    if from == strokes[0].0 or chosen != :adjust { tab.press_in(chosen.label, "enter") }
    tab.press_in("Point with the keys", "enter")
    for target in [from, to] {
      aim(tab, aimed, target)
      aimed = target
      tab.press("enter")
    }
  }

  expect tab.stored(:local, "job") == by_mouse
}

test "a drag by the keys is dropped by Escape or by leaving the drawing" {
  tab = open_with(hut_job())
  tab.press_in("Point with the keys", "enter")
  aim(tab, first_aim, (5000, 13_000))
  for key in ["enter", "down"] { tab.press(key) }
  wait(200ms)
  expect walks(tab)[0] == "11.0 m"
  way_out = each("escape", "tab")
  tab.press(way_out)
  expect walks(tab)[0] == "10.8 m" and tab.is_disabled("Undo")
  expect tab.count(css(".crosshair")) == (if way_out == "escape" { 1 } else { 0 })
}

// Whether the ground floor is shaded as yard there.
fn is_outdoors(job: Job, x: Int, y: Int) -> Bool {
  outside.areas(job.sheet(), job.walls_on(0)).any(it => it.holds(Point { x, y }))
}

fn has_wall(job: Job, from: (Int, Int), to: (Int, Int)) -> Bool {
  wanted = Rect.between(Point { x: from.0, y: from.1 }, Point { x: to.0, y: to.1 })
  job.parts.any(it => it.floor == 0 and Rect.between(it.at, it.end()) == wanted)
}

test "moving the classrooms' south wall leaves the hall closed, and P19 blocked" {
  set_time_limit(120s)
  tab = open_with(sample_school())
  tab.click("Adjust")
  click_at(tab, 29_500, 16_000)
  enter(tab, "Clear height, mm", "2050")
  visits.drag(tab, (10_750, 16_000), (10_750, 15_000))
  moved = stored_job(tab)
  expect has_wall(moved, (3000, 15_000), (26_000, 15_000))
  expect has_wall(moved, (26_000, 2000), (26_000, 16_000)) and not is_outdoors(moved, 29_000, 9000)
  expect totals(tab) == "22, 19, 2, 1, 535.0 m"
  tab.click("Trace P19")
  expect tab.has_text(css(".carry"), "There's too little headroom at Door D4.")
}

test "moving the hall's south wall leaves the staff room closed" {
  set_time_limit(120s)
  tab = open_with(sample_school())
  tab.click("Adjust")
  visits.drag(tab, (31_500, 16_000), (31_500, 15_000))
  expect not is_outdoors(stored_job(tab), 24_000, 13_000)
  expect walks(tab)[14] == "23.4 m" and totals(tab) == "22, 20, 1, 1, 563.7 m"
  tab.click("Trace P15")
  expect tab.has_text(css(".carry"), "D11")
}

test "moving one piece of a wall joins it to the other, in one step for Undo" {
  set_time_limit(120s)
  tab = open_with(Job {})
  tab.click("Wall")
  corners = [(4000, 4000), (12_000, 4000), (12_000, 10_000), (8000, 10_000), (4000, 10_000)]
  for at in 0..5 { visits.drag(tab, corners[at], corners[(at + 1) % 5]) }
  drawn = stored_job(tab)
  tab.click("Adjust")
  visits.drag(tab, (10_000, 10_000), (10_000, 11_000))
  moved = stored_job(tab)
  expect has_wall(moved, (8000, 10_000), (8000, 11_000)) and moved.parts.size == 6
  expect not is_outdoors(moved, 10_000, 10_500)
  tab.click("Undo")
  expect stored_job(tab) == drawn
}
