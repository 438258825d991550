import test_tabs { BrowserTab, css, open_tab }
import ../rules/hut { door_id, glass }
import ../rules/job { Clearance, Job }
import ../rules/loading { Rack }
import ../rules/pane { Pane }
import ../rules/parts { Door }
import ../rules/school { sample_school }
import ../rules/sketch { put }
import ../sheet_reading { sheet_selector }
import ../visits { change_pane, drag, hut_job, open_with, start_paste, walks }

with test_tabs

test "the card gives the weight, the crew, the walk and the tightest place" {
  tab = open_with(hut_job())
  expect tab.is_visible("Choose a pane to trace its carry.")
  tab.click("Trace P1")
  expect tab.is_visible("2000 × 1000 × 10 mm")
  expect tab.texts(css(".carry .figure")) == ["50.0 kg", "3 people", "10.8 m"]
  expect tab.texts(css(".finding")) == ["Tightest: Door D1, with 200 mm to spare."]
  tab.click("Trace P2")
  expect tab.texts(css(".carry .figure")) == ["12.5 kg", "1 person", "10.8 m"]
}

test "headroom can be what's tightest, and the slider walks the pane upstairs" {
  tab = open_with(Job { ..hut.tall_hut(), panes: [glass("P1", 1200, 1200, opening: "2")] })
  tab.click("Trace P1")
  expect tab.texts(css(".pinches button")) == ["Door D1 +200", "Stairs S1 +100"]
  expect tab.attribute(css(".close-up .outline"), "transform") == "translate(5000 6500) rotate(90)"
  tab.type("Walk the route", tab.attribute("Walk the route", "max") else "")
  expect tab.attribute("First floor", "aria-pressed") == "true"
  expect tab.attribute(css("#board .outline"), "transform") == "translate(5000 1500) rotate(0)"
}

test "a pane with no clear route says why" {
  panes: List<Pane> = [
    glass("P1", 1800, 1751),
    glass("P2", 500, 500, opening: "9"),
    glass("P3", 2600, 500),
    Pane { ..glass("P4", 500, 500), rack: none },
  ]

  tab = open_with(Job { ..hut.hut(), panes })
  expect walks(tab) == ["Blocked", "No opening", "Unplaced", "Unplaced"]
  findings = panes.flat_map(pane => {
    tab.click("Trace {pane.mark}")
    tab.texts(css(".finding"))
  })

  expect findings == [
    "There's too little headroom at Door D1.",
    "Opening 9 isn't on the drawing.",
    "It's longer than Rack A.",
    "It hasn't been given a rack.",
  ]
}

// Door D1 is at (17750, 16000). The pane comes in aslant, and stops with its end at (17750, 16250).
test "a pane that's too tall for the doors is stopped at a door, and not at a rack" {
  set_time_limit(120s)
  tab = open_tab("/")
  change_pane(tab, "P01", height: 1760)
  tab.click("P01")
  expect tab.texts(css(".finding")) == ["There's too little headroom at Door D1."]
  expect tab.attribute(css("#board .outline"), "transform")
    == "translate(18500 16750) rotate(33.75)"
  tab.click("Floor sheets")
  expect tab.attribute(css("{sheet_selector("Ground floor")} .stop"), "transform")
    == "translate(18500 16750)"
  tab.click("Undo")
  tab.click("Plan")
  expect walks(tab)[0] == "43.8 m"
}

test "a rack across the stairs is blamed only while the stairs would take the pane" {
  set_time_limit(120s)
  tab = open_tab("/")
  drag(tab, (29_500, 19_500), (17_750, 8500))
  tab.click("Trace P01")
  expect tab.texts(css(".finding")) == ["Rack C is in the way."]
  change_pane(tab, "P01", height: 1700)
  tab.click("P01")
  expect tab.texts(css(".finding")) == ["There's too little headroom at Stairs S1."]
}

test "a pasted pane that's too tall isn't blamed on a rack that it would pass" {
  set_time_limit(120s)
  tab = open_tab("/")
  start_paste(tab, "T1, 1, 1800, 1800, 4, C")
  tab.click("Take 1 pane")
  tab.click("T1")

  // Every door but D4 is 2050 mm high, and these are the ones on the ways to opening 1.
  findings = [1, 2, 3, 5, 6].map(number => "There's too little headroom at Door D{number}.")
  expect findings.has(tab.texts(css(".finding"))[0])
}

fn wide_door_job() -> Job {
  pane = Pane { ..glass("P1", 1800, 1200), thickness: 6 }
  var job = Job { ..hut.hut(), clearance: Clearance {}, panes: [pane] }
  job.parts[door_id].shape = :door(Door { number: "D1", width: 1800, height: 2400 })
  job
}

fn expect_tightest(job: Job, place: Str, outline: Str, buttons: List<Text>) {
  tab = open_with(job)
  tab.click("Trace P1")
  expect walks(tab) == ["11.3 m"]
  expect tab.texts(css(".finding")) == ["Tightest: {place}"]
  expect tab.texts(css(".pinches button")) == buttons
  expect tab.attribute(css("#board .outline"), "transform") == outline
  for button in buttons { tab.click(button) }
  expect tab.attribute(css("#board .outline"), "transform") == outline
  tab.click("Floor sheets")
  expect tab.texts(css("tbody tr > :last-child")) == [place]
}

test "a wide door is the tightest place, since the pane's own rack and wall don't count" {
  expect_tightest(
    wide_door_job(),
    "Door D1, with 750 mm to spare.",
    "translate(5000 9000) rotate(90)",
    ["Door D1 +750"],
  )
}

test "a gap with no door in it can be the tightest place" {
  var job = wide_door_job()
  put(edit job, 0, 1000, 5000, :east, :wall(3500))
  put(edit job, 0, 5500, 5000, :east, :wall(5500))
  expect_tightest(
    job,
    "Gap by the wall 4.0 m north of D1, with 275 mm to spare.",
    "translate(5000 5000) rotate(90)",
    ["Door D1 +750", "Gap by the wall +275"],
  )
}

test "a rack that the pane squeezes past is named" {
  var job = wide_door_job()
  put(edit job, 0, 1000, 5000, :east, :wall(3500))
  put(edit job, 0, 8250, 5000, :east, :wall(2750))
  put(edit job, 0, 6750, 5000, :south, :rack(Rack { letter: "B", length: 2700 }))
  expect_tightest(job, "Gap by Rack B, with 250 mm to spare.", "translate(5000 5250) rotate(90)", [
    "Door D1 +750", "Gap by Rack B +250",
  ])
}

// The chosen pane's tightest place, and the millimeters that it has to spare.
fn tightest(tab: BrowserTab) -> (Text, Int) {
  finding = tab.texts(css(".finding"))[0]
  (place, some(spare)) = finding.cut_text(", with ") else panic("the pane is clear")
  (place, spare.cut(' ').0.to_int() else panic("it starts with a figure"))
}

test "a pane that swings past the wall as it's lifted off is tightest there" {
  set_time_limit(120s)
  tab = open_tab("/")
  for mark in ["P20", "P21", "P22"] {
    tab.click("Trace {mark}")
    (place, spare) = tightest(tab)
    expect place.starts_with("Tightest: Gap by ") and place.contains("D4") and 100 < spare <= 135
    expect tab.texts(css(".pinches button")).has("Door D4 +391")
  }
}

// The walls are 350 mm apart, and the pane needs 300.
test "a gap on the last meter to the opening is the tightest place" {
  set_time_limit(120s)
  var job = sample_school()
  for y in [12_750, 13_250] { put(edit job, 0, 32_000, y, :east, :wall(1000)) }
  tab = open_with(job)
  tab.click("Trace P22")
  (place, spare) = tightest(tab)
  expect place.starts_with("Tightest: Gap by the wall") and spare == 25
}
