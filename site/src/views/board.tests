import test_tabs { css, wait }
import ../rules/job { Job }
import ../rules/loading { Rack }
import ../rules/school { sample_school }
import ../rules/sketch { put }
import ../visits { click_at, drag, effect, hut_job, open_with, pull, totals, trace_line, walks }

with test_tabs

fn with_spare_rack() -> Job {
  var job = hut_job()
  put(edit job, 0, 15_000, 13_000, :north, :rack(Rack { letter: "B" }))
  job
}

test "moving a rack changes the walks, and Undo brings back the position and the route" {
  tab = open_with(hut_job())
  tab.click("Trace P1")
  drag(tab, (5500, 13_000), (5500, 14_000))
  expect walks(tab) == ["11.8 m", "11.8 m", "11.8 m"]
  expect totals(tab) == "3, 3, 0, 0, 35.4 m" and effect(tab) == "3.0 m more carrying."
  tab.click("Undo")
  expect tab.attribute(css("#board .rack path"), "transform") == "translate(5000 13000) rotate(270)"
  expect trace_line(tab) == "M5000 12250L5000 1500" and tab.is_disabled("Undo")
  tab.press("ctrl+shift+z")
  tab.reload()
  expect totals(tab) == "3, 3, 0, 0, 35.4 m"
}

test "a rack that's held in the doorway shows what it would block" {
  tab = open_with(with_spare_rack())
  tab.click("Trace P1")
  pull(tab, (15_000, 13_000), (5000, 8500))
  wait(200ms)
  expect effect(tab) == "Now blocked: P1, P2, P3."
  tab.pointer_up()
  expect totals(tab) == "3, 0, 3, 0, 0.0 m" and tab.is_visible("Rack B is in the way.")
  expect tab.count(css("#board .stop")) == 3
  tab.press("ctrl+z")
  expect effect(tab) == "Now clear: P1, P2, P3." and tab.count(css("#board .stop")) == 0
}

test "a drag that's interrupted changes nothing" {
  tab = open_with(hut_job())
  pull(tab, (5000, 13_000), (9000, 14_000))
  wait(200ms)
  tab.press(each("escape", "ctrl+z", "delete"))
  tab.pointer_up()
  wait(200ms)
  expect totals(tab) == "3, 3, 0, 0, 32.4 m" and tab.is_disabled("Undo")
}

test "a second finger doesn't take over a drag, and a canceled touch drops it" {
  tab = open_with(with_spare_rack())
  tab.finger_down(css("#board"), 5000.0, 13_000.0)
  tab.finger_move(css("#board"), 5000.0, 14_000.0)
  tab.finger_down(css("#board"), 15_000.0, 13_000.0, finger: 2)
  tab.finger_up(finger: 2)
  wait(200ms)
  expect totals(tab) == "3, 3, 0, 0, 35.4 m"
  tab.cancel_touch()
  expect totals(tab) == "3, 3, 0, 0, 32.4 m" and tab.is_disabled("Undo")
}

test "the keys nudge, turn and remove a rack, and a plain click is no step" {
  tab = open_with(hut_job())
  click_at(tab, 5000, 13_000)
  expect tab.is_disabled("Undo")
  tab.press("down")
  tab.press("r")
  expect tab.attribute(css("#board .rack path"), "transform") == "translate(5000 13250) rotate(0)"
  tab.press(each("delete", "backspace"))
  expect totals(tab) == "3, 0, 0, 3, 0.0 m"
}

test "a rack follows the pointer while the drawing is zoomed in" {
  var job = hut_job()
  put(edit job, 0, 13_000, 7000, :north, :rack(Rack { letter: "B" }))
  tab = open_with(job)
  tab.click("Zoom in")
  wait(1s)
  drag(tab, (13_000, 7000), (13_500, 9000))
  expect tab.attribute(css("#board [data-rack=B] path"), "transform")
    == "translate(13500 9000) rotate(270)"
}

test "pressing an opening goes through its panes" {
  tab = open_with(hut_job())
  for mark in ["P1", "P2"] {
    click_at(tab, 5000, 300)
    expect tab.is_visible("{mark} to opening 1")
    wait(1s)
  }
}

test "on a phone, a finger that just misses a rack still takes it" {
  tab = open_with(hut_job())
  tab.resize(390, 800)
  tab.finger_down(css("#board"), 5000.0, 12_100.0)
  tab.finger_move(css("#board"), 5000.0, 13_100.0)
  tab.finger_up()
  expect totals(tab) == "3, 3, 0, 0, 35.4 m"
}

test "each rack has its own total, which falls as it's brought nearer" {
  tab = open_with(with_spare_rack())
  drag(tab, (5000, 13_000), (5000, 12_500))
  expect effect(tab) == "1.5 m less carrying."
  expect tab.texts(css(".racks button")) == [
    "Rack A 30.9 m carried 3 of 12 panes, 87.5 kg",
    "Rack B 0.0 m carried 0 of 12 panes, 0.0 kg",
  ]
}

test "a rack that's dragged into a wall blocks its panes" {
  set_time_limit(120s)
  tab = open_with(sample_school())
  drag(tab, (12_500, 19_000), (12_500, 16_000))
  tab.click("Trace P10")
  expect tab.texts(css(".finding")) == ["Rack A overlaps a wall."]
  expect totals(tab) == "22, 12, 9, 1, 356.6 m"
}
