// How the page tests find a loading sheet or a floor sheet, and read it.
import test_tabs { BrowserTab, css }

// The CSS selector for a sheet. It needs the delivery's number just if the job has several.
pub fn sheet_selector(title: Str, delivery: Int? = none) -> Text {
  suffix = delivery.map(number => ", delivery {number}") else ""
  "article[aria-label='{title}{suffix}']"
}

// Each sheet's title, with the delivery, the status and the note from its title block.
pub fn titles(tab: BrowserTab) -> List<Text> {
  (names, blocks) = (tab.texts(css("article h2")), tab.texts(css("article .delivery")))
  List.filled_by(names.size, at => "{names[at]}: {blocks[at]}")
}

pub fn rows(tab: BrowserTab, title: Str, delivery: Int? = none) -> List<Text> {
  tab.texts(css("{sheet_selector(title, delivery)} tbody tr"))
}

fn column(tab: BrowserTab, number: Int, title: Str, delivery: Int?) -> List<Text> {
  tab.texts(css("{sheet_selector(title, delivery)} tbody tr > :nth-child({number})"))
}

pub fn marks_on_sheet(tab: BrowserTab, title: Str, delivery: Int? = none) -> List<Text> {
  column(tab, 2, title, delivery)
}

// The marks on a rack's loading sheet, in the order that they're loaded. This ends on Plan.
pub fn load_order(tab: BrowserTab, title: Str, delivery: Int? = none) -> Text {
  tab.click("Loading sheets")
  marks = marks_on_sheet(tab, title, delivery)
  tab.click("Plan")
  marks.join(" ")
}

// The opening that a rack's loading sheet gives for a pane. This ends on Loading sheets.
pub fn opening_on_sheet(tab: BrowserTab, title: Str, mark: Str) -> Text {
  tab.click("Loading sheets")
  at = marks_on_sheet(tab, title).find(mark) else panic("it's on that rack")
  column(tab, 5, title, none)[at]
}
