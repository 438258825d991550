import test_tabs { css }
import ../visits { choose, hut_job, open_with, totals }

with test_tabs

test "a job that's saved to a file can be opened again, and another file can't" {
  tab = open_with(hut_job())
  choose(tab, "Save to a file")
  tab.add_file("hut.json", "application/json", tab.downloads()[0].body)
  tab.add_file("other.json", "application/json", "[1]".bytes)
  choose(tab, "Start a blank job")
  expect totals(tab) == "0, 0, 0, 0, 0.0 m"
  choose(tab, "Open a file…")
  tab.drop_files(css(".drop-zone"), ["other.json"])
  expect tab.is_visible("That isn't a job that this page can read.")
  tab.drop_files(css(".drop-zone"), ["hut.json"])
  expect totals(tab) == "3, 3, 0, 0, 32.4 m" and tab.count(css("dialog")) == 0
}

test "a blank job says what to do on each screen, and Undo brings back the old one" {
  tab = open_with(hut_job())
  choose(tab, "Start a blank job")
  expect tab.is_visible("There are no panes yet. Paste them in under Schedule.")
  tab.click("Schedule")
  expect tab.is_visible("There are no panes yet. Paste your schedule to begin.")
  tab.click("Loading sheets")
  expect tab.is_visible("There are no racks yet. Add one under Plan.")
  tab.click("Undo")
  expect tab.texts(css("h1")) == ["Hut"]
}

test "undoing the floor that's on show goes back to the one below" {
  tab = open_with(hut_job())
  choose(tab, "Add a floor")
  expect tab.name_of(css("#board")) == "First floor plan"
  tab.click("Undo")
  expect tab.name_of(css("#board")) == "Ground floor plan"
}

test "a look at the sample, and then a reload, doesn't lose the job" {
  tab = open_with(hut_job())
  choose(tab, "Load the sample school")
  tab.reload()
  choose(tab, "Reopen Hut, with 3 panes")
  expect totals(tab) == "3, 3, 0, 0, 32.4 m"
}
