import test_tabs { BoundingBox, BrowserTab, css }
import ../rules/job { Job }
import ../rules/school { sample_school }
import ../visits { open_with }

with test_tabs

// The page is as wide as A4 is between its margins.
fn print_on_a4(job: Job) -> BrowserTab {
  tab = open_with(job)
  tab.click("Floor sheets")
  tab.resize(702, 1031)
  tab.set_printing(true)
  tab
}

fn holds(outer: BoundingBox, inner: BoundingBox) -> Bool {
  outer.x <= inner.x
    and inner.x + inner.width <= outer.x + outer.width
    and outer.y <= inner.y
    and inner.y + inner.height <= outer.y + outer.height
}

// The labels that one of the sheet's drawings shows whole, at 5 pt or more. The sizes of their
// letters are those in drawing.css, and a pixel is three quarters of a point.
fn readable(tab: BrowserTab, title: Str) -> List<Text> {
  svg = "article[aria-label='{title}'] svg[role=img]"
  frames = tab.bounding_boxes(css(svg))
  yards = tab.bounding_boxes(css("{svg} .outdoors"))
  sheet_mm = F64(visits.stored_job(tab).sheet().right)
  var found = List<Text>()
  for (kind, size_mm) in [(".opening text", 420.0), (".note", 380.0), (".rack text", 480.0)] {
    (labels, boxes) = (tab.texts(css("{svg} {kind}")), tab.bounding_boxes(css("{svg} {kind}")))
    for at, label in labels {
      drawing = at * frames.size / labels.size
      points = size_mm * yards[drawing].width / sheet_mm * 0.75
      if points >= 5.0 and holds(frames[drawing], boxes[at]) { found.push(label) }
    }
  }

  found
}

fn expect_readable(tab: BrowserTab, title: Str, labels: Str) {
  found = readable(tab, title)
  expect labels.split(' ').list().filter(it => not found.has(it)).is_empty()
}

test "the school's numbers can be read on A4, on a drawing of 100 by 60 m" {
  set_time_limit(120s)
  tab = print_on_a4(Job { ..sample_school(), width_m: 100, depth_m: 60 })
  expect_readable(tab, "Ground floor", "1 2 3 4 5 6 7 8 9 10 11 12 13 S1 A B C")
  expect_readable(tab, "Ground floor", "D1 D2 D4 D6 D7 D8 D9 D11")
  expect_readable(tab, "First floor", "101 102 103 104 105 106 107 108 109 S1")
  expect_readable(tab, "First floor", "D12 D13 D14 D15 D16 D17")
}

test "the sample has one plan for each floor, which can be read on A4" {
  set_time_limit(120s)
  tab = print_on_a4(sample_school())
  expect tab.count(css("article svg[role=img]")) == 2
  expect_readable(tab, "Ground floor", "1 13 D1 S1 A")
}
