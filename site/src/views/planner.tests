import test_tabs { css, wait }
import ../rules/hut { glass }
import ../rules/job { Job }
import ../visits {
  click_at, effect, hut_job, open_with, rack_place, show_delivery, totals, trace_line,
  two_deliveries, walks,
}

with test_tabs

test "choosing a pane traces its carry, with its outline in the doorway" {
  tab = open_with(hut_job())
  expect walks(tab) == ["10.8 m", "10.8 m", "10.8 m"]
  tab.click("Trace P1")
  expect trace_line(tab) == "M5000 12250L5000 1500"
  expect tab.attribute(css("#board .outline"), "transform") == "translate(5000 9000) rotate(90)"
  expect tab.attribute(css("#board .outline path"), "d") == "M-1000 0H1000"
}

test "a carry upstairs is drawn in two parts, which meet on the stairs" {
  tab = open_with(Job { ..hut.tall_hut(), panes: [glass("P1", 1000, 1000, opening: "2")] })
  tab.click("Trace P1")
  expect trace_line(tab) == "M5000 12250L5000 6500"
  tab.click("First floor")
  expect trace_line(tab) == "M5000 6500L5000 1500"
}

test "a pane can be taken off its rack, and placed again" {
  tab = open_with(hut_job())
  tab.click("Trace P2")
  tab.type("Rack for P2", "None")
  expect walks(tab) == ["10.8 m", "Unplaced", "10.8 m"]
  tab.click("Place unplaced panes")
  expect walks(tab) == ["10.8 m", "10.8 m", "10.8 m"] and tab.value("Rack for P2") == "A"
}

test "the fitting order can be changed" {
  tab = open_with(hut_job())
  tab.press_in("Move P1", "space")
  tab.press("down")
  tab.press("space")
  expect tab.texts(css(".order b")) == ["P2", "P1", "P3"]
}

test "the drawing has one delivery's racks and routes, and choosing a pane shows its own" {
  tab = open_with(two_deliveries())
  expect totals(tab) == "3, 3, 0, 0, 34.4 m" and walks(tab) == ["10.8 m", "11.8 m", "11.8 m"]
  expect rack_place(tab, "A") == "translate(5000 13000) rotate(270)"
  expect tab.attribute(css("#board .faint"), "d") == "M5000 12250L5000 1500"
  tab.click("Trace P3")
  expect rack_place(tab, "A") == "translate(5000 14000) rotate(270)"
  expect tab.attribute(css("#board .faint"), "d") == "M5000 13250L5000 1500".repeat(2)
  expect tab.texts(css(".racks button")) == ["Rack A 23.6 m carried 2 of 12 panes, 37.5 kg"]
  expect trace_line(tab) == "M5000 13250L5000 1500"
  show_delivery(tab, 1)
  expect rack_place(tab, "A") == "translate(5000 13000) rotate(270)"
  expect tab.count(css("#board .trace")) == 0
}

test "a rack that's out of sight isn't removed, and a pane is offered only its own delivery's" {
  tab = open_with(two_deliveries())
  tab.click("Add rack")
  click_at(tab, 15_000, 13_000)
  tab.click("Trace P1")
  expect tab.texts(css(".carry option")) == ["None", "A", "B"]
  tab.click("Trace P2")
  expect tab.texts(css(".carry option")) == ["None", "A"] and tab.count(css(".inspector")) == 0
  click_at(tab, 15_000, 13_000)
  tab.press("delete")
  show_delivery(tab, 1)
  expect tab.texts(css("#board .rack")) == ["A", "B"]
  click_at(tab, 5000, 13_000)
  tab.press("delete")
  expect effect(tab) == "Now unplaced: P1." and totals(tab) == "3, 2, 0, 1, 23.6 m"
}

test "pressing an opening starts with the delivery on show, and goes on to the others" {
  tab = open_with(two_deliveries())
  show_delivery(tab, 2)
  for (mark, y) in [("P2", 14_000), ("P3", 14_000), ("P1", 13_000)] {
    click_at(tab, 5000, 300)
    expect tab.is_visible("{mark} to opening 1")
    expect rack_place(tab, "A") == "translate(5000 {y}) rotate(270)"
    wait(1s)
  }
}

test "a pane that's moved past the end of its delivery joins the next, and an empty one goes" {
  tab = open_with(two_deliveries())
  tab.press_in("Move P2", "space")
  tab.press("up")
  tab.press("space")
  expect tab.texts(css(".order b")) == ["P2", "P1", "P3"]
    and walks(tab) == ["10.8 m", "10.8 m", "11.8 m"]
  tab.click("Undo")
  tab.press_in("Move P1", "space")
  tab.press("down")
  tab.press("space")
  expect tab.texts(css(".order b")) == ["P2", "P1", "P3"]
    and walks(tab) == ["11.8 m", "11.8 m", "11.8 m"]
  expect rack_place(tab, "A") == "translate(5000 14000) rotate(270)"
}

test "leaving the crosshair or typing a note doesn't move the deliveries from under the pointer" {
  tab = open_with(two_deliveries())
  tab.resize(each(390, 1100, 1440), 900)
  height = tab.bounding_box(css(".remarks")).height
  tab.click("Point with the keys")
  expect tab.bounding_box(css(".remarks")).height == height
  tab.click("Delivery 2")
  tab.click(css(".racks button"))
  tab.press("down")
  expect effect(tab) == "0.4 m more carrying."
    and tab.bounding_box(css(".remarks")).height == height
  tab.type("Delivery 2 due", "Friday")
  tab.click("Delivery 1")
  expect rack_place(tab, "A") == "translate(5000 13000) rotate(270)" and effect(tab) == ""
}
