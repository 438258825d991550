import test_tabs { BrowserTab, css, open_tab }
import ../rules/school { sample_school }
import ../visits {
  first_panes, hut_job, join_delivery, open_with, show_delivery, start_paste, stored_job, summaries,
  totals, two_deliveries,
}

with test_tabs

fn open_schedule() -> BrowserTab {
  tab = open_with(hut_job())
  tab.click("Schedule")
  tab
}

fn column_of(tab: BrowserTab, number: Int) -> List<Text> {
  tab.texts(css("tbody tr > :nth-child({number})"))
}

test "a pasted schedule replaces the old one, in one step" {
  tab = open_with(hut_job())
  start_paste(
    tab,
    "Mark\tOpening\tWidth\tHeight\tThickness\nG1\t1\t1600\t500\t6.4\nG2\t7\t400\t500\t4",
  )
  tab.click("Take 2 panes")
  expect column_of(tab, 4) == ["1600 × 500 × 6.4", "400 × 500 × 4"]
  expect column_of(tab, 5) == ["12.8 kg", "2.0 kg"]
  expect column_of(tab, 6) == ["2 people", "1 person"]
  expect column_of(tab, 9) == ["10.8 m", "–"]
  expect column_of(tab, 10) == ["Clear", "Unplaced. Opening 7 isn't on the drawing."]
  expect totals(tab) == "2, 1, 0, 1, 10.8 m"
  tab.click("Undo")
  expect column_of(tab, 2) == ["P1", "P2", "P3"] and tab.is_disabled("Undo")
}

test "a schedule with a bad line isn't taken until that's mended" {
  tab = open_schedule()
  tab.click("Paste a schedule")
  expect tab.is_disabled("Take 0 panes")
  tab.click("Replace the present schedule")
  tab.click("Put unplaced panes on the nearest rack")
  tab.type(css("textarea"), "P4 1 500 500 4\nP3 1 500 500 4")
  expect tab.is_visible("Line 2: There's already a pane P3.") and tab.is_disabled("Take 1 pane")
  tab.type(css("textarea"), "P4 1 500 500 4")
  tab.click("Take 1 pane")
  expect totals(tab) == "4, 3, 0, 1, 32.4 m"
  tab.click("Use the nearest racks")
  expect totals(tab) == "4, 4, 0, 0, 43.2 m"
}

test "a pane can be changed or removed, and a form that's abandoned changes nothing" {
  tab = open_schedule()
  tab.click("Change P3")
  tab.type("Width, mm", "300")
  tab.click("Cancel")
  tab.click("Change P3")
  expect tab.value("Width, mm") == "1000"
  tab.type("Height, mm", "800")
  tab.type("Place in the fitting order", "1")
  tab.click("Save")
  tab.click("Change P1")
  tab.click("Remove pane")
  expect column_of(tab, 2) == ["P3", "P2"] and column_of(tab, 5) == ["20.0 kg", "12.5 kg"]
  tab.click("Undo")
  tab.click("P1")
  expect tab.is_visible("P1 to opening 1")
}

fn paste_into_sample(text: Str) -> BrowserTab {
  tab = open_tab("/")
  start_paste(tab, text)
  tab
}

test "a schedule with the opening's size beside the glass's is refused until one goes" {
  tab = paste_into_sample(
    "Mark,Opening,Opening width,Opening height,Glass width,Glass height,Thickness\nW1,1,1300,1500,1150,1400,6"
  )
  expect tab.texts(css(".mistakes li")) == [
    "Line 1: “Opening width” and “Glass width” could each be the width. Rename or remove one.",
    "Line 1: “Opening height” and “Glass height” could each be the height. Rename or remove one.",
  ]
  expect tab.is_disabled("Take 0 panes")
  tab.click("Cancel")
  expect column_of(tab, 2).size == 22 and tab.is_disabled("Undo")
  start_paste(tab, "Mark,Opening,Glass width,Glass height,Thickness\nW1,1,1150,1400,6")
  tab.click("Take 1 pane")
  expect [2, 4, 5].flat_map(it => column_of(tab, it)) == ["W1", "1150 × 1400 × 6", "24.2 kg"]
}

test "a colon doesn't hide the quantity" {
  tab = paste_into_sample("Mark,Opening,Width,Height,Thickness,Qty:\nW1,1,1150,1400,6,4")
  expect tab.count(css(".unread")) == 0
  tab.click("Take 4 panes")
  expect column_of(tab, 2) == ["W1/1", "W1/2", "W1/3", "W1/4"]
}

test "the headings that aren't read are listed before the panes are taken" {
  tab = paste_into_sample(
    "Mark,Room,Opening,Width,Height,Thickness,No. off\nW1,Class 1,1,1150,1400,6,4"
  )
  expect tab.texts(css(".unread")) == ["Columns not read: “Room”, “No. off”."]
  tab.click("Take 1 pane")
  expect column_of(tab, 2) == ["W1"]
}

test "Escape doesn't lose a schedule that's being corrected" {
  tab = open_with(hut_job())
  start_paste(tab, "G1 1 900 700 6")
  tab.press("escape")
  tab.click("Paste a schedule")
  expect tab.value(css("textarea")) == "G1 1 900 700 6"
}

test "a paste and its choices are kept, across screens too, until it's taken or canceled" {
  tab = open_with(hut_job())
  start_paste(tab, "G1 1 900 700 6")
  tab.click("Replace the present schedule")
  way_out = each("escape", "Cancel", "Take 1 pane")
  is_kept = way_out == "escape"
  if is_kept { tab.press(way_out) } else { tab.click(way_out) }
  for button in ["Plan", "Schedule", "Paste a schedule"] { tab.click(button) }
  expect tab.value(css("textarea")) == (if is_kept { "G1 1 900 700 6" } else { "" })
  expect tab.is_checked("Replace the present schedule") != is_kept
}

// P07 has no clear route from any rack, and P19 to P22 are too long for Rack A.
test "using the nearest racks leaves no pane of the sample unplaced" {
  set_time_limit(120s)
  var job = sample_school()
  slots = each(6, 4)
  for edit part in job.parts {
    if edit part.shape is :rack(rack) and rack.letter == "C" { rack.slots = slots }
  }

  tab = open_with(job)
  tab.click("Schedule")
  tab.click("Use the nearest racks")
  expect tab.value("Rack for P07") == "B" and column_of(tab, 10)[6].starts_with("Blocked.")
  expect ["A", "B", "C"].has(tab.value("Rack for P16"))
  expect totals(tab).starts_with("22, 21, 1, 0,") and tab.is_visible("Every pane is on a rack.")
}

const rename_it = "Rename it if it's the glass alone."

test "the hole's size and a unit's thickness are refused, even with no other beside them" {
  tab = paste_into_sample("Mark,Opening,Opening width,Window height,Thickness\nW1,1,1200,1400,8")
  expect tab.texts(css(".mistakes li")) == [
    "Line 1: “Opening width” may not be the width of the glass. {rename_it}",
    "Line 1: “Window height” may not be the height of the glass. {rename_it}",
  ]

  expect tab.is_disabled("Take 0 panes")
  tab.type(css("textarea"), "Mark,Opening,Width,Height,Unit thickness\nW1,1,1200,1400,8")
  expect tab.texts(css(".mistakes li"))
    == ["Line 1: “Unit thickness” may not be the thickness of the glass. {rename_it}"]
  expect tab.is_disabled("Take 0 panes")
  tab.type(
    css("textarea"),
    "Mark,Opening ref,Unit width,Window glass height,Glass thickness\nW1,1,1200,1400,8",
  )
  tab.click("Take 1 pane")
  expect column_of(tab, 4) == ["1200 × 1400 × 8"]
}

test "pasted panes join the last delivery, and replacing the schedule leaves only the first" {
  var job = two_deliveries()
  job.deliveries[0].due = "Monday"
  tab = open_with(job)
  tab.click("Schedule")
  tab.click("Paste a schedule")
  tab.click("Replace the present schedule")
  expect tab.texts(css(".deliveries")) == ["These panes will join delivery 2."]
  tab.type(css("textarea"), "P1 1 900 700 6")
  expect tab.is_visible("Line 1: There's already a pane P1.")
  tab.type(css("textarea"), "G1 1 900 700 6")
  tab.click("Take 1 pane")
  expect column_of(tab, 7) == ["1", "2", "2", "2"] and column_of(tab, 9)[3] == "11.8 m"
  tab.click("Paste a schedule")
  expect tab.texts(css(".deliveries")) == [
    "Replacing it leaves only the first of the 2 deliveries. The racks and notes of the rest will go.",
  ]

  tab.type(css("textarea"), "G2 1 900 700 6")
  tab.click("Take 1 pane")
  expect column_of(tab, 7) == ["1"] and column_of(tab, 9) == ["10.8 m"]
  expect stored_job(tab).deliveries == job.deliveries[..1]
  tab.click("Paste a schedule")
  expect tab.count(css(".deliveries")) == 0
}

test "the schedule can be filtered by delivery, and keeps each pane's place in the whole job" {
  tab = open_with(two_deliveries())
  tab.click("Schedule")
  tab.click("Filter by Delivery")
  tab.click("Delivery 2")
  expect column_of(tab, 1) == ["2", "3"] and column_of(tab, 2) == ["P2", "P3"]
}

test "planning the sample's deliveries only puts P16 on Rack B" {
  set_time_limit(120s)
  tab = open_tab("/")
  tab.click("Schedule")
  tab.click("Plan the deliveries")
  var wanted = sample_school()
  wanted.panes[15].rack = "B"
  expect stored_job(tab) == wanted
  expect totals(tab) == "22, 21, 1, 0, 585.0 m"
  expect tab.is_visible("The job has 1 delivery. Every pane is on a rack.")
}

// What Racks A, B and C hold in this delivery.
fn holdings(tab: BrowserTab, delivery: Int) -> List<Text> {
  show_delivery(tab, delivery)
  tab.texts(css(".racks .muted"))
}

test "seventy panes take three deliveries, and each step of that can be undone" {
  set_time_limit(120s)
  tab = paste_into_sample("W,1,1200,900,8,,70")
  tab.click("Take 70 panes")
  expect totals(tab).starts_with("70, 30, 0, 40,")
  for button in ["Plan the deliveries", "Plan the deliveries", "Plan"] { tab.click(button) }
  expect first_panes(tab) == ["W/1", "W/31", "W/61"]
  full = "30, 0, 0, 648.0 kg, 904.8 m, 1 person"
  expect summaries(tab) == [full, full, "10, 0, 0, 216.0 kg, 277.0 m, 1 person"]
  for delivery in [1, 2] {
    expect holdings(tab, delivery)
      == ["12 of 12 panes, 259.2 kg", "12 of 12 panes, 259.2 kg", "6 of 6 panes, 129.6 kg"]
  }

  expect holdings(tab, 3)[1] == "10 of 12 panes, 216.0 kg"
  join_delivery(tab, 2)
  expect first_panes(tab) == ["W/1", "W/61"]
  expect tab.texts(css(".order li:has(.warning) b")) == List.filled_by(30, at => "W/{at + 31}")
  tab.click("Trace W/31")
  expect tab.texts(css(".finding")) == ["Rack B is full."]
  tab.click("Undo")
  expect first_panes(tab) == ["W/1", "W/31", "W/61"] and totals(tab).starts_with("70, 70, 0, 0,")
  tab.click("Undo")
  expect first_panes(tab) == ["W/1"] and totals(tab).starts_with("70, 30, 0, 40,")
}

test "panes keep their own rack to its last gram, and one that no rack can take starts nothing" {
  set_time_limit(120s)
  tab = paste_into_sample("H,10,2000,1500,10,A,8\nX,10,3500,1000,6,A\nK,10,2000,1500,10,A,9")
  for button in [
    "Put unplaced panes on the nearest rack",
    "Take 18 panes",
    "Plan the deliveries",
    "Plan",
  ] {
    tab.click(button)
  }

  expect first_panes(tab) == ["H/1", "K/1", "K/9"] and totals(tab).starts_with("18, 17, 0, 1,")
  expect [1, 2, 3].map(it => holdings(tab, it)[0])
    == ["8 of 12 panes, 600.0 kg", "8 of 12 panes, 600.0 kg", "1 of 12 panes, 75.0 kg"]
  tab.click("Trace X")
  expect tab.texts(css(".finding")) == ["It's longer than Rack A."]
}
