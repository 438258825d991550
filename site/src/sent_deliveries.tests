// What the page does about a delivery that has been sent to the supplier.
import test_tabs { BrowserTab, css, wait }
import ./rules/deliveries
import ./rules/hut { glass }
import ./rules/job { Job }
import ./rules/job_file { read_job }
import ./rules/pane { Pane }
import ./visits {
  choose, click_at, drag, effect, figures, open_with, rack_place, set_due, show_delivery,
  split_school, summaries, ticked, toggle_sent, totals,
}

with test_tabs

fn with_sent(take job: Job, numbers: [Int]) -> Job {
  for number in numbers { job.deliveries[number - 1].is_sent = true }
  job
}

fn stored_job(tab: BrowserTab) -> Job? { read_job(tab.stored(:local, "job") else "") }

// The marks on one of a delivery's loading sheets, in the order that they're loaded.
fn loading(tab: BrowserTab, title: Str, number: Int) -> Text {
  tab.click("Loading sheets")
  marks = tab.texts(css("[aria-label='{title}, delivery {number}'] tbody tr > :nth-child(2)"))
  tab.click("Plan")
  marks.join(" ")
}

fn csv_of(tab: BrowserTab) -> Text {
  tab.click("Loading sheets")
  tab.click("Download CSV")
  tab.click("Plan")
  tab.downloads().last()?.text() else panic("it downloads a file")
}

fn sheets_that_say_sent(tab: BrowserTab, screen: Str) -> List<Text> {
  tab.click(screen)
  (titles, blocks) = (tab.texts(css("article h2")), tab.texts(css("article .delivery")))
  List.filled_by(titles.size, at => "{titles[at]}: {blocks[at]}").filter(it => it.contains("Sent"))
}

test "a tick shows on its own delivery's heading and sheets, and changes no total and no CSV" {
  set_time_limit(120s)
  tab = open_with(split_school())
  unticked = csv_of(tab)
  expect ticked(tab).is_empty()
  toggle_sent(tab, 2)
  expect totals(tab) == "22, 20, 1, 1, 563.3 m" and csv_of(tab) == unticked
  expect tab.texts(css(".order h3"))
    == ["Delivery 1", "Delivery 2 Sent Tue 13 April, 7 am", "Delivery 3"]
  block = "Delivery 2 of 3 Status Sent Due Tue 13 April, 7 am"
  expect sheets_that_say_sent(tab, "Loading sheets")
    == ["Rack A: {block}", "Unplaced panes: {block}"]
  expect sheets_that_say_sent(tab, "Floor sheets") == ["Ground floor: {block}"]
}

test "a tick is one change, and is saved with the job" {
  set_time_limit(120s)
  tab = open_with(split_school())
  toggle_sent(tab, 2)
  tab.click("Undo")
  expect ticked(tab).is_empty() and tab.is_disabled("Undo")
  tab.click("Redo")
  tab.reload()
  expect ticked(tab) == [2]
  choose(tab, "Save to a file")
  tab.add_file("school.json", "application/json", tab.downloads()[0].body)
  choose(tab, "Load the sample school")
  expect ticked(tab).is_empty()
  choose(tab, "Open a file…")
  tab.drop_files(css(".drop-zone"), ["school.json"])
  expect ticked(tab) == [2]
}

const skipped_second =
  "Delivery 2 was skipped as sent, with 1 pane unplaced. Every other pane is on a rack."

test "the three buttons skip a sent delivery, say so, and still work on the others" {
  set_time_limit(240s)
  var job = with_sent(split_school(), [2])
  job.panes[0].rack = "C"
  tab = open_with(job)
  for button in ["Schedule", "Use the nearest racks"] { tab.click(button) }
  expect tab.is_visible(skipped_second)
  tab.click("P01")
  expect tab.value("Rack for P01") == "B" and figures(tab)[2] == "43.8 m"
  expect loading(tab, "Rack A", 2) == "P18 P17 P15 P14 P13 P12 P11 P10"
  expect summaries(tab)[1] == "9, 0, 1, 328.4 kg, 206.7 m, 3 people"
  placed = stored_job(tab)
  for button in ["Schedule", "Plan the deliveries"] { tab.click(button) }
  expect tab.is_visible("The job has 3 deliveries. {skipped_second}")
  wait(6s)
  for button in ["Plan", "Place unplaced panes"] { tab.click(button) }
  expect tab.is_visible(skipped_second) and stored_job(tab) == placed
  toggle_sent(tab, 2)
  for button in ["Schedule", "Use the nearest racks"] { tab.click(button) }
  expect loading(tab, "Rack B", 2) == "P18 P17 P16 P15 P14 P13 P12 P11 P10"
  expect summaries(tab)[1] == "9, 0, 0, 345.6 kg, 214.2 m, 3 people"
}

test "the racks are blamed only for the deliveries that weren't skipped" {
  (numbers, message) = each(
    (
      [1, 3, 4][..],
      "Deliveries 1, 3 and 4 were skipped as sent, with 2 panes unplaced. Every other pane is on a rack.",
    ),
    (
      [1, 2][..],
      "Deliveries 1 and 2 were skipped as sent, with 1 pane unplaced. 1 other pane still unplaced: no rack has both room and a clear route.",
    ),
    (
      [2][..],
      "Delivery 2 was skipped as sent. 1 pane still unplaced: no rack has both room and a clear route.",
    ),
  )

  // P1 could go on the rack, and P3 is too long for it.
  var job = Job {
    ..hut.hut(),
    panes: [
      Pane { ..glass("P1", 500, 500), rack: none },
      glass("P2", 500, 500),
      glass("P3", 3000, 500),
      glass("P4", 500, 500),
    ],
  }

  for turn in 1..4 { deliveries.start_at(edit job, turn) }
  tab = open_with(with_sent(job, numbers))
  tab.click("Place unplaced panes")
  expect tab.is_visible(message)
}
