// What the page does about a delivery that has been sent to the supplier.
import test_tabs { BrowserTab, css, wait }
import ./rules/deliveries
import ./rules/hut { glass }
import ./rules/job { Job }
import ./rules/loading { Rack }
import ./rules/pane { Pane }
import ./rules/sketch { put }
import ./sheet_reading { load_order, titles }
import ./visits {
  change_pane, choose, click_at, drag, effect, enter, figures, first_panes, open_with, rack_place,
  set_due, show_delivery, split_school, start_delivery, start_paste, stored_job, summaries, ticked,
  toggle_sent, totals,
}

with test_tabs

fn with_sent(take job: Job, numbers: [Int]) -> Job {
  for number in numbers { job.deliveries[number - 1].is_sent = true }
  job
}

fn csv_of(tab: BrowserTab) -> Text {
  tab.click("Loading sheets")
  tab.click("Download CSV")
  tab.click("Plan")
  tab.downloads().last()?.text() else panic("it downloads a file")
}

test "a tick shows on its own delivery's heading and sheets, and changes no total and no CSV" {
  set_time_limit(120s)
  tab = open_with(split_school())
  unticked = csv_of(tab)
  expect ticked(tab).is_empty()
  toggle_sent(tab, 2)
  expect totals(tab) == "22, 20, 1, 1, 563.3 m" and csv_of(tab) == unticked
  expect tab.texts(css(".order h3"))
    == ["Delivery 1", "Delivery 2 Sent Tue 13 April, 7 am", "Delivery 3"]
  block = "Delivery 2 of 3 Status Sent Due Tue 13 April, 7 am"
  tab.click("Loading sheets")
  expect titles(tab).filter(it => it.contains("Sent"))
    == ["Rack A: {block}", "Unplaced panes: {block}"]
  tab.click("Floor sheets")
  expect titles(tab).filter(it => it.contains("Sent")) == ["Ground floor: {block}"]
}

test "a tick is one change, and is saved with the job" {
  set_time_limit(120s)
  tab = open_with(split_school())
  toggle_sent(tab, 2)
  tab.click("Undo")
  expect ticked(tab).is_empty() and tab.is_disabled("Undo")
  tab.click("Redo")
  tab.reload()
  expect ticked(tab) == [2]
  choose(tab, "Save to a file")
  tab.add_file("school.json", "application/json", tab.downloads()[0].body)
  choose(tab, "Load the sample school")
  expect ticked(tab).is_empty()
  choose(tab, "Open a file…")
  tab.drop_files(css(".drop-zone"), ["school.json"])
  expect ticked(tab) == [2]
}

const skipped_second =
  "Delivery 2 was skipped as sent, with 1 pane unplaced. Every other pane is on a rack."

test "the three buttons skip a sent delivery, say so, and still work on the others" {
  set_time_limit(240s)
  var job = with_sent(split_school(), [2])
  job.panes[0].rack = "C"
  tab = open_with(job)
  for button in ["Schedule", "Use the nearest racks"] { tab.click(button) }
  expect tab.is_visible(skipped_second)
  tab.click("P01")
  expect tab.value("Rack for P01") == "B" and figures(tab)[2] == "43.8 m"
  expect load_order(tab, "Rack A", delivery: 2) == "P18 P17 P15 P14 P13 P12 P11 P10"
  expect summaries(tab)[1] == "9, 0, 1, 328.4 kg, 206.7 m, 3 people"
  placed = stored_job(tab)
  for button in ["Schedule", "Plan the deliveries"] { tab.click(button) }
  expect tab.is_visible("The job has 3 deliveries. {skipped_second}")
  wait(6s)
  for button in ["Plan", "Place unplaced panes"] { tab.click(button) }
  expect tab.is_visible(skipped_second) and stored_job(tab) == placed
  toggle_sent(tab, 2)
  for button in ["Schedule", "Use the nearest racks"] { tab.click(button) }
  expect load_order(tab, "Rack B", delivery: 2) == "P18 P17 P16 P15 P14 P13 P12 P11 P10"
  expect summaries(tab)[1] == "9, 0, 0, 345.6 kg, 214.2 m, 3 people"
}

test "the racks are blamed only for the deliveries that weren't skipped" {
  (numbers, message) = each(
    (
      [1, 3, 4][..],
      "Deliveries 1, 3 and 4 were skipped as sent, with 2 panes unplaced. Every other pane is on a rack.",
    ),
    (
      [1, 2][..],
      "Deliveries 1 and 2 were skipped as sent, with 1 pane unplaced. 1 other pane still unplaced: no rack has both room and a clear route.",
    ),
    (
      [2][..],
      "Delivery 2 was skipped as sent. 1 pane still unplaced: no rack has both room and a clear route.",
    ),
  )

  // P1 could go on the rack, and P3 is too long for it.
  var job = Job {
    ..hut.hut(),
    panes: [
      Pane { ..glass("P1", 500, 500), rack: none },
      glass("P2", 500, 500),
      glass("P3", 3000, 500),
      glass("P4", 500, 500),
    ],
  }

  for turn in 1..4 { deliveries.start_at(edit job, turn) }
  tab = open_with(with_sent(job, numbers))
  tab.click("Place unplaced panes")
  expect tab.is_visible(message)
}

test "a pane that a sent delivery left unplaced can go with a later one" {
  set_time_limit(120s)
  tab = open_with(with_sent(split_school(), [2]))
  change_pane(tab, "P16", place: 22)
  for button in ["P16", "Place unplaced panes"] { tab.click(button) }
  expect tab.texts(css(".carry .delivery span")) == ["Delivery 3"]
  expect tab.value("Rack for P16") == "B" and figures(tab)[2] == "21.7 m" and ticked(tab) == [2]
  expect summaries(tab)[1..] == [
    "8, 0, 0, 328.4 kg, 206.7 m, 3 people",
    "5, 0, 0, 390.3 kg, 72.3 m, 4 people and lifting gear",
  ]
}

test "a sent delivery's routes follow the building and its racks, and its loading stays" {
  set_time_limit(240s)
  tab = open_with(with_sent(split_school(), [3]))
  tab.click("Adjust")
  click_at(tab, 29_500, 16_000)
  enter(tab, "Clear height, mm", "2050")
  expect effect(tab) == "Now blocked: P19."
    and load_order(tab, "Rack C", delivery: 3) == "P22 P21 P20 P19"
  show_delivery(tab, 3)
  tab.click("Move racks")
  drag(tab, (29_500, 19_500), (29_500, 12_000))
  set_due(tab, 3, "Friday")
  expect summaries(tab)[2] == "4, 0, 0, 373.0 kg, 25.1 m, 4 people and lifting gear"
  expect tab.texts(css(".order h3"))[2] == "Delivery 3 Sent Friday" and ticked(tab) == [3]
  expect load_order(tab, "Rack C", delivery: 3) == "P22 P21 P20 P19"
  tab.click("Loading sheets")
  expect rack_place(tab, "C", drawing: ".standing") == "translate(29500 12000) rotate(270)"
}

// Delivery 2 is sent with P2 and P3 on Rack A, which is then full, and P4 on Rack B upstairs. It
// left P5 unplaced, and P6 is meant for a rack that it doesn't have.
pub fn sent_hut() -> Job {
  var job = hut.tall_hut()
  job.parts[hut.rack_id].shape = :rack(Rack { letter: "A", slots: 2 })
  put(edit job, 1, 8000, 4000, :north, :rack(Rack { letter: "B" }))
  for at, rack in ["A", "A", "A", "B", "A", "C", "A"] {
    job.panes.push(Pane { ..glass("P{at + 1}", 500, 500), rack })
  }

  for turn in [1, 6] { deliveries.start_at(edit job, turn) }
  with_sent(job, [2])
}

const sent_refusal =
  "Delivery 2 has been sent, and that would change how its racks are loaded. Untick it first."

pub fn expect_refused_as_sent(tab: BrowserTab) {
  expect tab.is_visible(sent_refusal) and stored_job(tab) == sent_hut() and tab.is_disabled("Undo")
}

test "no pane is given another rack in a sent delivery, whether it's loaded or not" {
  tab = open_with(sent_hut())
  (mark, rack) = each(("P2", "B"), ("P2", "None"), ("P5", "B"))
  tab.click("Trace {mark}")
  tab.type("Rack for {mark}", rack)
  expect_refused_as_sent(tab)
  expect tab.value("Rack for {mark}") == "A"
}

test "no pane is moved on to a sent rack, off it, or past another that's on it" {
  tab = open_with(sent_hut())
  (mark, place) = each(("P1", 2), ("P7", 2), ("P2", 1), ("P4", 7), ("P2", 3), ("P5", 3))
  change_pane(tab, mark, place: place)
  expect tab.value("Place in the fitting order") == "{place}"
  tab.click("Cancel")
  expect_refused_as_sent(tab)
}

test "a sent pane that's dropped past another on its rack goes back" {
  tab = open_with(sent_hut())
  tab.press_in("Move P2", "space")
  for key in ["down", "space"] { tab.press(key) }
  expect_refused_as_sent(tab)
  expect tab.texts(css(".order b"))[1..3] == ["P2", "P3"]
}

test "a sent pane isn't resized or removed" {
  tab = open_with(sent_hut())
  for button in ["Schedule", "Change P3"] { tab.click(button) }
  field = each("Width, mm", "Height, mm", "Glass, mm")
  tab.type(field, if field == "Glass, mm" { "6" } else { "600" })
  for button in ["Save", "Remove pane"] { tab.click(button) }
  expect_refused_as_sent(tab)
}

test "a sent rack isn't made to hold more or fewer" {
  tab = open_with(sent_hut())
  show_delivery(tab, 2)
  tab.click(css(".racks button:first-child"))
  enter(tab, "Most panes", each("1", "3"))
  expect_refused_as_sent(tab)
  expect tab.value("Most panes") == "2"
}

test "a sent rack isn't removed, by itself or with its floor" {
  tab = open_with(sent_hut())
  show_delivery(tab, 2)
  tab.click(css(".racks button:first-child"))
  if each(true, false) { tab.click("Remove") } else { choose(tab, "Remove the top floor") }
  expect_refused_as_sent(tab)
}

test "no rack is added that would take on a pane that wasn't sent" {
  tab = open_with(sent_hut())
  show_delivery(tab, 2)
  tab.click("Add rack")
  click_at(tab, 15_000, 13_000)
  expect_refused_as_sent(tab)
  expect tab.texts(css("#board .rack")) == ["A"]
}

test "what leaves a sent delivery's loading alone is done, and the rest once it's unticked" {
  tab = open_with(sent_hut())
  change_pane(tab, "P4", place: 2)
  change_pane(tab, "P7", place: 1)
  for button in ["Change P6", "Remove pane", "Change P2"] { tab.click(button) }
  tab.type("Opening number", "2")
  for button in ["Save", "Plan"] { tab.click(button) }
  expect tab.texts(css(".order b")).join(" ") == "P7 P1 P4 P2 P3 P5" and ticked(tab) == [2]
  expect tab.has_text("Trace P2", "to 2") and load_order(tab, "Rack A", delivery: 2) == "P3 P2"
  toggle_sent(tab, 2)
  change_pane(tab, "P3", place: 4)
  expect load_order(tab, "Rack A", delivery: 2) == "P2 P3" and not tab.is_visible(sent_refusal)
}

fn joinable(tab: BrowserTab) -> List<Text> {
  tab.texts(css(".summaries tbody tr:has(> :last-child button) > :first-child button"))
}

test "a sent delivery isn't offered for splitting or joining, and its tick follows it" {
  set_time_limit(120s)
  tab = open_with(split_school())
  tab.click("Trace P11")
  expect joinable(tab) == ["Delivery 2", "Delivery 3"] and tab.is_visible("Start a delivery here")
  toggle_sent(tab, 2)
  expect joinable(tab).is_empty() and not tab.is_visible("Start a delivery here")
  start_delivery(tab, "P02")
  expect first_panes(tab) == ["P01", "P02", "P10", "P19"] and ticked(tab) == [3]
  expect joinable(tab) == ["Delivery 2"]
}

const replacing = "Replace the present schedule"

test "a paste replaces nothing that's sent, and starts a delivery after a last one that is" {
  set_time_limit(120s)
  var job = with_sent(split_school(), [2, 3])
  job.deliveries[2].due = "Friday"
  tab = open_with(job)
  start_paste(tab, "R1,11,1200,900,8")
  expect tab.is_disabled(replacing) and not tab.is_checked(replacing)
  expect tab.texts(css(".deliveries")) == [
    "Deliveries 2 and 3 were sent, so the schedule can't be replaced. These panes will start delivery 4.",
  ]

  for button in ["Take 1 pane", "Plan", "Trace R1"] { tab.click(button) }
  expect tab.value("Rack for R1") == "C" and tab.value("Delivery 4 due") == ""
  expect ticked(tab) == [2, 3]
    and summaries(tab)[1..] == [
      "9, 0, 1, 328.4 kg, 206.7 m, 3 people",
      "4, 0, 0, 373.0 kg, 50.6 m, 4 people and lifting gear",
      "1, 0, 0, 21.6 kg, 15.3 m, 1 person",
    ]

  tab.click("Undo")
  expect stored_job(tab) == job and ticked(tab) == [2, 3]
}

test "a sent delivery with no panes gives way to the pasted ones, and the dialog says so" {
  tab = open_with(with_sent(hut.hut(), [1]))
  start_paste(tab, "R1,1,500,500,8")
  expect tab.has_text(css(".deliveries"), "these will start a new delivery in its place")
  for button in ["Take 1 pane", "Plan"] { tab.click(button) }
  expect ticked(tab).is_empty() and summaries(tab) == ["1, 0, 0, 5.0 kg, 10.8 m, 1 person"]
}
