import test_tabs { BrowserTab, css }
import ../rules/hut
import ../visits { hut_job, open_with, totals }

with test_tabs

fn enter(tab: BrowserTab, field: Str, text: Str) {
  tab.click("Settings")
  tab.type(field, text)
  tab.press("enter")
}

test "the lifting limits set the crews" {
  tab = open_with(hut_job())
  enter(tab, "One person alone, kg", "12")
  enter(tab, "Each person in a team, kg", "15")
  enter(tab, "Share allowed with stairs, %", "70")
  enter(tab, "Largest team", "3")
  expect tab.texts(css(".crews li")) == [
    "1 person: up to 12 kg, or 8.4 kg with stairs",
    "2 people: up to 30 kg, or 21 kg with stairs",
    "3 people: up to 45 kg, or 31.5 kg with stairs",
  ]

  tab.click("Schedule")
  expect tab.texts(css("tbody tr > :nth-child(6)")) == ["Lifting gear", "2 people", "2 people"]
}

test "more clearance than a door has blocks it" {
  tab = open_with(Job { ..hut_job(), panes: [hut.glass("P1", 2000, 1500)] })
  (field, most) =
    each(("Room all round the glass, mm", 450), ("Extra height when carried, mm", 550))
  enter(tab, field, "{most}")
  expect totals(tab).starts_with("1, 1, 0")
  enter(tab, field, "{most + 1}")
  expect totals(tab).starts_with("1, 0, 1")
}

test "the drawing can't be made too small for what's on it" {
  tab = open_with(hut_job())
  enter(tab, "Drawing depth, m", "12")
  expect tab.is_visible("That would cut off part of the drawing.")
  expect tab.value("Drawing depth, m") == "15" and tab.is_disabled("Undo")
  enter(tab, "Drawing width, m", "12")
  tab.click("Plan")
  expect tab.attribute(css("#board"), "viewBox") == "0 0 12000 15000"
}
