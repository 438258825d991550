import test_tabs { css }
import ../rules/hut { glass }
import ../rules/job { Job }
import ../visits { hut_job, open_with, trace_line, walks }

with test_tabs

test "choosing a pane traces its carry, with its outline in the doorway" {
  tab = open_with(hut_job())
  expect walks(tab) == ["10.8 m", "10.8 m", "10.8 m"]
  tab.click("Trace P1")
  expect trace_line(tab) == "M5000 12250L5000 1500"
  expect tab.attribute(css("#board .outline"), "transform") == "translate(5000 9000) rotate(90)"
  expect tab.attribute(css("#board .outline path"), "d") == "M-1000 0H1000"
}

test "a carry upstairs is drawn in two parts, which meet on the stairs" {
  tab = open_with(Job { ..hut.tall_hut(), panes: [glass("P1", 1000, 1000, opening: "2")] })
  tab.click("Trace P1")
  expect trace_line(tab) == "M5000 12250L5000 6500"
  tab.click("First floor")
  expect trace_line(tab) == "M5000 6500L5000 1500"
}

test "a pane can be taken off its rack, and placed again" {
  tab = open_with(hut_job())
  tab.click("Trace P2")
  tab.type("Rack for P2", "None")
  expect walks(tab) == ["10.8 m", "Unplaced", "10.8 m"]
  tab.click("Place unplaced panes")
  expect walks(tab) == ["10.8 m", "10.8 m", "10.8 m"] and tab.value("Rack for P2") == "A"
}

test "the fitting order can be changed" {
  tab = open_with(hut_job())
  tab.press_in("Move P1", "space")
  tab.press("down")
  tab.press("space")
  expect tab.texts(css(".order b")) == ["P2", "P1", "P3"]
}
