import test_tabs { BrowserTab, css, open_tab }
import ../visits {
  change_pane, change_setting, choose, click_at, drag, effect, enter, figures, first_panes,
  join_delivery, open_with, rack_place, set_due, show_delivery, split_school, start_delivery,
  summaries, totals, two_deliveries, walks,
}

with test_tabs

const sample_totals = "22, 20, 1, 1, 563.3 m"
const first = "9, 1, 0, 330.4 kg, 306.0 m, 3 people"
const second = "9, 0, 1, 328.4 kg, 206.7 m, 3 people"
const third = "4, 0, 0, 373.0 kg, 50.6 m, 4 people and lifting gear"

test "the sample has one delivery, and splitting it changes no total" {
  set_time_limit(120s)
  tab = open_tab("/")
  expect totals(tab) == sample_totals and tab.value("Delivery 1 due") == ""
  expect summaries(tab) == ["22, 1, 1, 1,031.7 kg, 563.3 m, 4 people and lifting gear"]
  expect not tab.is_visible("Join to the one before")
  start_delivery(tab, "P10")
  set_due(tab, 2, "Tue 13 April, 7 am")
  start_delivery(tab, "P19")
  expect totals(tab) == sample_totals and summaries(tab) == [first, second, third]
  expect [1, 2, 3].map(it => tab.value("Delivery {it} due")) == ["", "Tue 13 April, 7 am", ""]
  expect first_panes(tab) == ["P01", "P10", "P19"]
  expect tab.texts(css(".order h3"))
    == ["Delivery 1", "Delivery 2 Tue 13 April, 7 am", "Delivery 3"]
  expect tab.texts(css(".carry .delivery")) == ["Delivery 3"]
}

test "a rack is in the way of its own delivery alone, and stays where it's put" {
  set_time_limit(120s)
  tab = open_with(split_school())
  tab.click("Delivery 2")
  drag(tab, (29_500, 19_500), (17_750, 9000))
  tab.click("Delivery 3")
  drag(tab, (29_500, 19_500), (29_500, 12_000))
  moved = [first, second.replace("206.7", "282.0"), third.replace("50.6", "25.1")]
  expect summaries(tab) == moved
  tab.reload()
  expect summaries(tab) == moved
  choose(tab, "Save to a file")
  tab.add_file("school.json", "application/json", tab.downloads()[0].body)
  choose(tab, "Start a blank job")
  choose(tab, "Open a file…")
  tab.drop_files(css(".drop-zone"), ["school.json"])
  expect summaries(tab) == moved and tab.value("Delivery 2 due") == "Tue 13 April, 7 am"
  drag(tab, (29_500, 19_500), (17_750, 9000))
  expect walks(tab)[0] == "Blocked"
}

test "a pane that's given a later place goes on that delivery's rack of the same letter" {
  set_time_limit(120s)
  tab = open_with(split_school())
  change_pane(tab, "P09", place: 19)
  tab.click("P09")
  expect tab.texts(css(".order b"))[17..19] == ["P19", "P09"]
    and first_panes(tab) == ["P01", "P10", "P19"]
  expect tab.texts(css(".carry .delivery span")) == ["Delivery 3"] and figures(tab)[2] == "43.1 m"
  expect tab.texts(css(".racks button"))[1] == "Rack B 43.1 m carried 1 of 12 panes, 43.2 kg"
  tab.click(css(".racks button:nth-child(2)"))
  tab.click("Remove")
  expect effect(tab) == "Now unplaced: P09."
  show_delivery(tab, 1)
  expect tab.texts(css(".racks button"))[1].starts_with("Rack B 262.9 m carried 8 of 12 panes")
}

test "a delivery goes with its last pane, and Undo brings it back with its racks" {
  set_time_limit(120s)
  tab = open_tab("/")
  start_delivery(tab, "P02")
  set_due(tab, 2, "Friday")
  tab.click("Ground floor")
  drag(tab, (12_500, 19_000), (17_750, 14_000))
  for button in ["Schedule", "Change P01", "Remove pane", "Plan", "Trace P10"] { tab.click(button) }
  expect tab.texts(css(".order h3")) == ["Delivery 1 Friday"] and figures(tab)[2] == "21.1 m"
  expect rack_place(tab, "A") == "translate(17750 14000) rotate(270)"
  tab.click("Undo")
  expect tab.texts(css(".order h3")) == ["Delivery 1", "Delivery 2 Friday"]
  expect rack_place(tab, "A") == "translate(17750 14000) rotate(270)"
  show_delivery(tab, 1)
  expect rack_place(tab, "A") == "translate(12500 19000) rotate(270)"
}

test "a change to the building or the sheet is judged by the deliveries that aren't on show too" {
  set_time_limit(120s)
  tab = open_with(split_school())
  tab.click("Adjust")
  click_at(tab, 29_500, 16_000)
  enter(tab, "Clear height, mm", "2050")
  expect tab.texts(css(".carry h2")).is_empty() and effect(tab) == "Now blocked: P19."
  expect summaries(tab) == [first, second, "4, 1, 0, 373.0 kg, 34.1 m, 4 people"]
  show_delivery(tab, 3)
  tab.click("Move racks")
  drag(tab, (29_500, 19_500), (35_000, 19_500))
  show_delivery(tab, 1)
  change_setting(tab, "Drawing width, m", "34")
  expect tab.is_visible("That would cut off part of the drawing.")
    and tab.value("Drawing width, m") == "36"
}

test "joining keeps the earlier racks and note, and unplaces a pane whose rack has gone" {
  tab = open_with(two_deliveries())
  set_due(tab, 1, "Monday")
  set_due(tab, 2, "Friday")
  tab.click("Trace P3")
  tab.click("Add rack")
  click_at(tab, 15_000, 13_000)
  tab.type("Rack for P3", "B")
  join_delivery(tab, 2)
  expect tab.texts(css(".order h3")) == ["Delivery 1 Monday"]
    and tab.value("Delivery 1 due") == "Monday"
  expect walks(tab) == ["10.8 m", "10.8 m", "Unplaced"]
    and tab.is_visible("Rack B isn't on the drawing.")
  expect effect(tab) == "Now unplaced: P3. 1.0 m less carrying."
}

// A held row keeps its place in the markup, so this goes by the marks and not by the rows' order.
fn headings(tab: BrowserTab) -> List<Text> {
  ["P1", "P2", "P3"].map(it => tab.texts(css("li:has([aria-label='Trace {it}']) h3")).join(""))
}

test "while a pane is held, the headings show which delivery it would join" {
  tab = open_with(two_deliveries())
  tab.press_in("Move P3", "space")
  tab.press("up")
  expect headings(tab) == ["Delivery 1", "", "Delivery 2"]
  tab.press("up")
  expect headings(tab) == ["", "Delivery 2", "Delivery 1"]
  tab.press("escape")
  expect headings(tab) == ["Delivery 1", "Delivery 2", ""] and tab.is_disabled("Undo")
}
