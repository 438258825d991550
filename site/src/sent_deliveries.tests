// What the page does about a delivery that has been sent to the supplier.
import test_tabs { BrowserTab, css, open_tab }
import ./visits { choose, open_with, split_school, ticked, toggle_sent, totals }

with test_tabs

fn csv_of(tab: BrowserTab) -> Text {
  tab.click("Loading sheets")
  tab.click("Download CSV")
  tab.click("Plan")
  tab.downloads().last()?.text() else panic("it downloads a file")
}

fn sheets_that_say_sent(tab: BrowserTab, screen: Str) -> List<Text> {
  tab.click(screen)
  (titles, blocks) = (tab.texts(css("article h2")), tab.texts(css("article .delivery")))
  List.filled_by(titles.size, at => "{titles[at]}: {blocks[at]}").filter(it => it.contains("Sent"))
}

test "a tick shows on its own delivery's heading and sheets, and changes no total and no CSV" {
  set_time_limit(120s)
  tab = open_with(split_school())
  unticked = csv_of(tab)
  expect ticked(tab).is_empty()
  toggle_sent(tab, 2)
  expect totals(tab) == "22, 20, 1, 1, 563.3 m" and csv_of(tab) == unticked
  expect tab.texts(css(".order h3"))
    == ["Delivery 1", "Delivery 2 Sent Tue 13 April, 7 am", "Delivery 3"]
  block = "Delivery 2 of 3 Status Sent Due Tue 13 April, 7 am"
  expect sheets_that_say_sent(tab, "Loading sheets")
    == ["Rack A: {block}", "Unplaced panes: {block}"]
  expect sheets_that_say_sent(tab, "Floor sheets") == ["Ground floor: {block}"]
}

test "a tick is one change, and is saved with the job" {
  set_time_limit(120s)
  tab = open_with(split_school())
  toggle_sent(tab, 2)
  tab.click("Undo")
  expect ticked(tab).is_empty() and tab.is_disabled("Undo")
  tab.click("Redo")
  tab.reload()
  expect ticked(tab) == [2]
  choose(tab, "Save to a file")
  tab.add_file("school.json", "application/json", tab.downloads()[0].body)
  choose(tab, "Load the sample school")
  expect ticked(tab).is_empty()
  choose(tab, "Open a file…")
  tab.drop_files(css(".drop-zone"), ["school.json"])
  expect ticked(tab) == [2]
}
