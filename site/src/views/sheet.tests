import test_tabs { BrowserTab, css, open_tab }
import ../rules/buildings { tower }
import ../rules/deliveries
import ../rules/hut { glass }
import ../rules/job { Job }
import ../rules/loading { Rack }
import ../rules/pane { Pane }
import ../rules/sketch { put }
import ../sheet_reading { rows, sheet_selector, titles }
import ../visits {
  drag, hut_job, join_delivery, open_with, rack_place, split_school, start_paste, two_deliveries,
}

with test_tabs

test "every pane is on one loading sheet, with the first to be fitted at the front" {
  var job = hut_job()
  put(edit job, 0, 15_000, 13_000, :north, :rack(Rack { letter: "B" }))
  job.panes[1].rack = "B"
  job.panes.push(glass("P4", 3000, 1000))
  tab = open_with(job)
  tab.click("Loading sheets")
  expect rows(tab, "Rack A")
    == ["1 P3 1000 × 1000 × 10 25.0 kg 1 3", "2 P1 2000 × 1000 × 10 50.0 kg 1 1"]
  expect rows(tab, "Rack B") == ["1 P2 500 × 1000 × 10 12.5 kg 1 2"]
  expect rows(tab, "Unplaced panes") == ["P4 3000 × 1000 × 10 75.0 kg It's longer than Rack A."]
  expect tab.texts(css("figure li")) == ["1. P3", "2. P1", "1. P2"]
  expect tab.texts(css(".summary"))[0] == "2 of 12 panes, 75.0 kg of 600 kg"
}

test "Undo brings back the loading order" {
  tab = open_with(hut_job())
  tab.press_in("Move P1", "space")
  tab.press("down")
  tab.press("space")
  tab.click("Loading sheets")
  expect tab.texts(css("figure li")) == ["1. P3", "2. P1", "3. P2"]
  tab.click("Undo")
  expect tab.texts(css("figure li")) == ["1. P3", "2. P2", "3. P1"]
}

test "a floor's sheet has its own panes, and prints without the controls" {
  panes: List<Pane> = [glass("P1", 1200, 1200, opening: "2"), glass("P2", 500, 500, opening: "9")]
  tab = open_with(Job { ..hut.tall_hut(), panes })
  tab.click("Floor sheets")
  expect tab.is_visible("Print") and tab.is_visible(css("h1"))
  tab.set_printing(true)
  expect not tab.is_visible("Print") and not tab.is_visible(css("h1"))
  expect rows(tab, "First floor") == [
    "1 P1 2 1200 × 1200 × 10 36.0 kg 3 people A 13.8 m Stairs S1, with 100 mm to spare overhead.",
  ]
  expect tab.texts(css(".summary"))
    == ["0 panes, 0.0 m of carrying", "1 pane, 13.8 m of carrying", "1 pane"]
}

test "a long list is all on its sheet" {
  tab = open_with(Job {
    panes: List.filled_by(260, at => Pane { ..glass("P{at}", 500, 500), rack: none }),
  })

  tab.click("Loading sheets")
  expect rows(tab, "Unplaced panes").size == 260
}

test "a rack's picture has each pane's long edge to scale, and a blocked pane is noted" {
  tab = open_with(Job { ..hut.hut(), panes: [glass("P1", 501, 1000), glass("P2", 2000, 2000)] })
  tab.click("Loading sheets")
  full = tab.bounding_box(css("figure .back")).width
  expect tab.bounding_boxes(css("figure li")).map(it => (it.width / full).to_fixed(2))
    == ["0.80", "0.40"]
  expect rows(tab, "Rack A")
    == ["1 P2 2000 × 2000 × 10 100.0 kg 1 2 No clear route yet", "2 P1 501 × 1000 × 10 12.6 kg 1 1"]
}

test "a floor's sheet also draws the carries that only pass through it" {
  tab = open_with(Job { ..hut.tall_hut(), panes: [glass("P1", 1000, 1000, opening: "2")] })
  tab.click("Floor sheets")
  lines = ["Ground floor", "First floor"].map(
    it => tab.attribute(css("{sheet_selector(it)} .faint"), "d") else ""
  )
  expect lines == ["M5000 12250L5000 6500", "M5000 6500L5000 1500"]
}

test "the CSV begins with one byte-order mark, and has its accents in UTF-8" {
  set_time_limit(120s)
  tab = open_tab("/")
  start_paste(tab, "Pé1,1,1200,900,6,A")
  tab.click("Take 1 pane")
  tab.click("Loading sheets")
  tab.click("Download CSV")
  [file] = tab.downloads() else panic("it downloads one file")
  expect file.body[..3] == [0xef, 0xbb, 0xbf]
  expect file.body[3..].utf8()
    == "Rack,Load order,Pane,Opening,Width,Height,Thickness,Delivery,Due\r\nA,1,Pé1,1,1200,900,6,1,\r\n"
}

const tuesday = "Delivery 2 of 3 Due Tue 13 April, 7 am"

test "each delivery has sheets for the racks that it loads and the floors that it uses" {
  set_time_limit(120s)
  tab = open_with(split_school())
  tab.click("Loading sheets")
  expect titles(tab) == [
    "Rack B: Delivery 1 of 3",
    "Rack A: {tuesday}",
    "Unplaced panes: {tuesday}",
    "Rack C: Delivery 3 of 3",
  ]
  expect rows(tab, "Rack C", delivery: 3)[0] == "1 P22 1200 × 2800 × 8.8 74.0 kg 13 22"
  expect rows(tab, "Unplaced panes", delivery: 2)
    == ["P16 900 × 1200 × 6.4 17.3 kg It hasn't been given a rack."]
  tab.click("Floor sheets")
  expect titles(tab) == [
    "Ground floor: Delivery 1 of 3",
    "First floor: Delivery 1 of 3",
    "Ground floor: {tuesday}",
    "Ground floor: Delivery 3 of 3",
  ]
  expect tab.texts(css(".summary")) == [
    "0 panes, 0.0 m of carrying",
    "9 panes, 306.0 m of carrying",
    "9 panes, 206.7 m of carrying",
    "4 panes, 50.6 m of carrying",
  ]
  expect rows(tab, "Ground floor", delivery: 3)[0].starts_with("19 P19 10 ")
}

test "one delivery's sheets can be shown, printed and downloaded alone" {
  set_time_limit(120s)
  tab = open_with(split_school())
  tab.click("Loading sheets")
  tab.type("Sheets for", "Delivery 3")
  expect titles(tab) == ["Rack C: Delivery 3 of 3"]
  tab.click("Download CSV")
  tab.click("Floor sheets")
  tab.set_printing(true)
  expect tab.count(css("article")) == 1
    and tab.is_visible("3 of 3")
    and not tab.is_visible("Sheets for")
  tab.set_printing(false)
  tab.click("Loading sheets")
  tab.type("Sheets for", "All deliveries")
  tab.click("Download CSV")
  expect tab.downloads().map(it => "{it.name} {it.body.utf8_lossy().lines().size - 1}")
    == ["loading-order-delivery-3.csv 4", "loading-order.csv 22"]
}

test "when the chosen delivery goes, all the sheets are shown again" {
  tab = open_with(two_deliveries())
  tab.click("Loading sheets")
  tab.type("Sheets for", "Delivery 2")
  tab.click("Plan")
  join_delivery(tab, 2)
  tab.click("Loading sheets")
  expect titles(tab) == ["Rack A: Delivery 1 of 1"] and rows(tab, "Rack A").size == 3
}

// Its rack is on the ground. P1 goes through the first floor, P2 is unplaced, and P3 has no
// opening.
test "a floor has a sheet for a delivery's empty rack, its route or its pane, and not otherwise" {
  var job = tower(7000, 6000, :south)
  job.panes += [Pane { ..glass("P2", 500, 500), rack: none }, glass("P3", 500, 500, opening: "9")]
  for turn in [1, 2] { deliveries.start_at(edit job, turn) }
  tab = open_with(job)
  tab.click("Floor sheets")
  expect titles(tab) == [
    "Ground floor: Delivery 1 of 3",
    "First floor: Delivery 1 of 3",
    "Second floor: Delivery 1 of 3",
    "Ground floor: Delivery 2 of 3",
    "Second floor: Delivery 2 of 3",
    "Ground floor: Delivery 3 of 3",
    "Not on any floor: Delivery 3 of 3",
  ]
}

test "with one delivery every floor has a sheet, but an empty rack has none" {
  tab = open_with(hut.tall_hut())
  tab.click("Floor sheets")
  expect titles(tab) == ["Ground floor: Delivery 1 of 1", "First floor: Delivery 1 of 1"]
  tab.click("Loading sheets")
  expect titles(tab).is_empty()
    and tab.is_visible("There are no panes to load yet. Paste them in under Schedule.")
}

test "a loading sheet's plan has just its rack, where that delivery has it" {
  set_time_limit(120s)
  tab = open_with(split_school())
  tab.click("Delivery 3")
  drag(tab, (29_500, 19_500), (29_500, 12_000))
  tab.click("Loading sheets")
  expect tab.texts(css(".standing .rack")) == ["B", "A", "C"]
  expect rack_place(tab, "C", drawing: ".standing") == "translate(29500 12000) rotate(270)"
  expect tab.texts(css(".standing p"))[2]
    == "It stands in the ring on the ground floor, facing north. North is up the sheet."
}

test "a rack upstairs is shown on its own floor, with its arrow the way that it faces" {
  var job = Job {
    ..hut.tall_hut(),
    panes: [Pane { ..glass("P1", 500, 500, opening: "2"), rack: "B" }],
  }

  put(edit job, 1, 8000, 4000, :west, :rack(Rack { letter: "B" }))
  tab = open_with(job)
  tab.click("Loading sheets")
  expect tab.texts(css(".standing .opening")) == ["2"]
    and tab.has_text(css(".standing p"), "on the first floor, facing west.")
  (rack, arrow) = (tab.bounding_box(css(".standing .rack")), tab.bounding_box(css(".pointer path")))
  expect arrow.x + arrow.width < rack.x and rack.y < arrow.y < rack.y + rack.height
}

test "a figure that's set right stands clear of the next column, and the table still fits A4" {
  set_time_limit(120s)
  tab = open_tab("/")
  tab.click("Floor sheets")
  tab.resize(700, 1000)
  tab.set_printing(true)
  ground = sheet_selector("Ground floor")
  labels = tab.bounding_boxes(css("{ground} thead th span"))
  expect labels.size == 9 and tab.bounding_box(css("{ground} table")).width <= 700.0
  for at in [0, 4, 7] {
    expect labels[at + 1].x - (labels[at].x + labels[at].width) > 25.0
  }
}
