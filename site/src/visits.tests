// What the page tests share.
import json
import test_tabs { BrowserTab, css, open_blank_tab }
import ./rules/deliveries
import ./rules/hut { glass }
import ./rules/job { Job }
import ./rules/job_file { read_job }
import ./rules/school { sample_school }

pub fn open_with(job: Job) -> BrowserTab {
  tab = open_blank_tab()
  tab.store(:local, "job", json.encode(job))
  tab.visit("/")
  tab
}

pub fn stored_job(tab: BrowserTab) -> Job {
  read_job(tab.stored(:local, "job") else "") else panic("the page saves only what it can read")
}

// The panes weigh 50, 12.5 and 25 kg. Each walks 10.75 m, which shows as 10.8.
pub fn hut_job() -> Job {
  Job {
    ..hut.hut(),
    panes: [glass("P1", 2000, 1000), glass("P2", 500, 1000), glass("P3", 1000, 1000)],
  }
}

// The sample, with deliveries that start at P10 and at P19.
pub fn split_school() -> Job {
  var job = sample_school()
  for turn in [9, 18] { deliveries.start_at(edit job, turn) }
  job.deliveries[1].due = "Tue 13 April, 7 am"
  job
}

pub fn show_delivery(tab: BrowserTab, number: Int) {
  tab.type("Delivery on the drawing", "Delivery {number}")
}

pub fn rack_place(tab: BrowserTab, letter: Str, drawing: Str = "#board") -> Text? {
  tab.attribute(css("{drawing} [data-rack={letter}] path"), "transform")
}

pub fn walks(tab: BrowserTab) -> List<Text> { tab.texts(css(".order .walk")) }

pub fn trace_line(tab: BrowserTab) -> Text? { tab.attribute(css("#board .trace"), "d") }

pub fn totals(tab: BrowserTab) -> Text { tab.texts(css(".totals dd")).join(", ") }

pub fn effect(tab: BrowserTab) -> Text { tab.texts(css(".effect b")).join(" ") }

pub fn point(tab: BrowserTab, x: Int, y: Int) { tab.point_at(css("#board"), F64(x), F64(y)) }

// Drags from one point of the floor to another, and doesn't let go.
pub fn pull(tab: BrowserTab, from: (Int, Int), to: (Int, Int)) {
  point(tab, from.0, from.1)
  tab.pointer_down()
  point(tab, to.0, to.1)
}

pub fn drag(tab: BrowserTab, from: (Int, Int), to: (Int, Int)) {
  pull(tab, from, to)
  tab.pointer_up()
}

pub fn click_at(tab: BrowserTab, x: Int, y: Int) { drag(tab, (x, y), (x, y)) }

// Chooses from the Job menu.
pub fn choose(tab: BrowserTab, item: Str) {
  tab.click("Job")
  tab.click(item)
}

// The jobs that the Job menu offers to reopen.
pub fn offered(tab: BrowserTab) -> List<Text> {
  tab.click("Job")
  items = tab.texts(css("[role=menuitem]"))
  tab.press("escape")
  items.filter_map(it => it.strip_prefix("Reopen "))
}

// Opens the pane's dialog on the Schedule screen, fills in the fields that are given, and saves.
pub fn change_pane(
  tab: BrowserTab,
  mark: Str,
  width: Int? = none,
  height: Int? = none,
  thickness: Int? = none,
  place: Int? = none,
) {
  for button in ["Schedule", "Change {mark}"] { tab.click(button) }
  for (field, given) in [
    ("Width, mm", width),
    ("Height, mm", height),
    ("Glass, mm", thickness),
    ("Place in the fitting order", place),
  ] {
    if given is some(number) { tab.type(field, "{number}") }
  }

  tab.click("Save")
}

// Pastes a schedule into its dialog, which is left open.
pub fn start_paste(tab: BrowserTab, text: Str) {
  for button in ["Schedule", "Paste a schedule"] { tab.click(button) }
  tab.paste(css("textarea"), text)
}

// The chosen pane's weight, crew and walk.
pub fn figures(tab: BrowserTab) -> List<Text> { tab.texts(css(".carry .figure")) }

// Types in a field, and presses Enter.
pub fn enter(tab: BrowserTab, field: Str, text: Str) {
  tab.type(field, text)
  tab.press("enter")
}

pub fn change_setting(tab: BrowserTab, field: Str, text: Str) {
  tab.click("Settings")
  enter(tab, field, text)
}

// P1 comes first. P2 and P3 come later, when Rack A stands a meter further off.
pub fn two_deliveries() -> Job {
  var job = hut_job()
  deliveries.start_at(edit job, 1)
  job.parts[job.parts.size - 1].at.y = 14_000
  job
}

pub fn start_delivery(tab: BrowserTab, mark: Str) {
  tab.click("Trace {mark}")
  tab.click("Start a delivery here")
}

pub fn set_due(tab: BrowserTab, number: Int, due: Str) { enter(tab, "Delivery {number} due", due) }

pub fn toggle_sent(tab: BrowserTab, number: Int) { tab.click("Delivery {number} sent") }

// The numbers of the deliveries that are ticked.
pub fn ticked(tab: BrowserTab) -> List<Int> {
  numbers = List.filled_by(tab.count(css(".summaries tbody tr")), at => at + 1)
  numbers.filter(it => tab.is_checked("Delivery {it} sent"))
}

pub fn join_delivery(tab: BrowserTab, number: Int) {
  tab.click(css(".summaries tbody tr:nth-child({number}) > :last-child button"))
}

// Each delivery's panes, blocked, unplaced, weight loaded, carrying and crew.
pub fn summaries(tab: BrowserTab) -> List<Text> {
  cells = tab.texts(css(".summaries tbody tr > :nth-child(n+4):nth-child(-n+9)"))
  cells.chunks(6).map(row => row.join(", "))
}

// The pane under each heading of the fitting order.
pub fn first_panes(tab: BrowserTab) -> List<Text> { tab.texts(css(".order li:has(h3) b")) }
