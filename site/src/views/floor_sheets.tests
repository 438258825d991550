import random { Rng }
import test_tabs { BoundingBox, BrowserTab, css }
import ../rules/geometry { Facing, Point }
import ../rules/hut { glass }
import ../rules/job { Job }
import ../rules/loading { Rack }
import ../rules/pane { Pane }
import ../rules/parts { Door }
import ../rules/school { sample_school }
import ../rules/sketch { put, put_box }
import ../sheet_reading { sheet_selector }
import ../visits { change_setting, open_with }

with test_tabs

// The page is as wide as A4 is between its margins.
fn print_on_a4(job: Job) -> BrowserTab {
  tab = open_with(job)
  tab.click("Floor sheets")
  tab.resize(702, 1031)
  tab.set_printing(true)
  tab
}

fn holds(outer: BoundingBox, inner: BoundingBox) -> Bool {
  outer.x <= inner.x
    and inner.x + inner.width <= outer.x + outer.width
    and outer.y <= inner.y
    and inner.y + inner.height <= outer.y + outer.height
}

// The labels that one of the sheet's drawings shows whole, at 5 pt or more. The sizes of their
// letters are those in drawing.css, and a pixel is three quarters of a point.
fn readable(tab: BrowserTab, title: Str) -> List<Text> {
  svg = "{sheet_selector(title)} svg[role=img]"
  frames = tab.bounding_boxes(css(svg))
  yards = tab.bounding_boxes(css("{svg} .outdoors"))
  sheet_mm = F64(visits.stored_job(tab).sheet().right)
  var found = List<Text>()
  for (kind, size_mm) in [(".opening text", 420.0), (".note", 380.0), (".rack text", 480.0)] {
    if tab.count(css("{svg} {kind}")) == 0 { continue }
    (labels, boxes) = (tab.texts(css("{svg} {kind}")), tab.bounding_boxes(css("{svg} {kind}")))
    for at, label in labels {
      drawing = at * frames.size / labels.size
      points = size_mm * yards[drawing].width / sheet_mm * 0.75
      if points >= 5.0 and holds(frames[drawing], boxes[at]) { found.push(label) }
    }
  }

  found
}

fn expect_readable(tab: BrowserTab, title: Str, labels: Str) {
  found = readable(tab, title)
  expect labels.split(' ').list().filter(it => not found.has(it)).is_empty()
}

test "the school's numbers can be read on A4, on a drawing of 100 by 60 m" {
  set_time_limit(120s)
  tab = print_on_a4(Job { ..sample_school(), width_m: 100, depth_m: 60 })
  expect_readable(tab, "Ground floor", "1 2 3 4 5 6 7 8 9 10 11 12 13 S1 A B C")
  expect_readable(tab, "Ground floor", "D1 D2 D4 D6 D7 D8 D9 D11")
  expect_readable(tab, "First floor", "101 102 103 104 105 106 107 108 109 S1")
  expect_readable(tab, "First floor", "D12 D13 D14 D15 D16 D17")
}

test "each enlarged part says whose it is, and is marked on the whole plan" {
  set_time_limit(120s)
  var job = Job { ..visits.two_deliveries(), width_m: 100, depth_m: 60 }
  job.parts[job.parts.size - 1].at.x = 60_000
  tab = print_on_a4(job)
  expect tab.texts(css(".enlargement h3")) == [
    "Part 1 of 1 · Hut · Ground floor · Delivery 1 of 2",
    "Part 1 of 2 · Hut · Ground floor · Delivery 2 of 2",
    "Part 2 of 2 · Hut · Ground floor · Delivery 2 of 2",
  ]

  expect tab.texts(css(".area-outline")) == ["Part 1", "Part 1", "Part 2"]
  expect tab.bounding_boxes(css(".enlargement")).all(it => it.height < 1031.0 / 2.0)
  first = sheet_selector("Ground floor", delivery: 1)
  expect tab.attribute(css("{first} .enlargement svg"), "viewBox") == "0 -200 36000 21000"
  expect tab.attribute(css("{first} .area-outline path"), "d") == "M0 0H36000V20800H0Z"
}

test "the sample has one plan for each floor, which can be read on A4" {
  set_time_limit(120s)
  tab = print_on_a4(sample_school())
  expect tab.count(css("article svg[role=img]")) == 2
  expect_readable(tab, "Ground floor", "1 13 D1 S1 A")
}

// Up to six huts, each with a door, an opening and a pane, and two racks that may be far from them.
fn scattered_site(width_m: Int, depth_m: Int, edit rng: Rng) -> Job {
  var job = Job { width_m, depth_m }, plots = List<Point>()
  for x in 5000..=width_m * 1000 - 5000 by 9000 {
    for y in 5000..=depth_m * 1000 - 5000 by 9000 { plots.push(Point { x, y }) }
  }

  rng.shuffle(edit plots)
  for at, plot in plots[..min(plots.size, 8)] {
    facing = Facing.all[rng.below(4)]
    if at < 2 {
      put(edit job, 0, plot.x, plot.y, facing, :rack(Rack { letter: ["A", "B"][at] }))
      continue
    }

    put_box(edit job, 0, plot.x - 2500, plot.y - 2500, plot.x + 2500, plot.y + 2500)
    (front, back) = (plot.toward(facing, 2500), plot.toward(facing, -2500))
    door = Door { number: "D{at}", width: rng.between(900, 3000) }
    put(edit job, 0, front.x, front.y, facing, :door(door))
    put(edit job, 0, back.x, back.y, facing, :opening("{at}"))
    job.panes.push(Pane { ..glass("P{at}", 900, 900, opening: "{at}"), rack: ["A", "B"][at % 2] })
  }

  job
}

test "whatever a site's size, its racks, routes, doors and openings can be read on A4" {
  set_time_limit(5m)
  (width_m, depth_m) =
    each((39, 30), (41, 20), (30, 32), (100, 10), (10, 100), (70, 45), (100, 100))
  var rng = random.new(u64(width_m + depth_m))
  job = scattered_site(width_m, depth_m, edit rng)
  tab = print_on_a4(job)
  expect_readable(tab, "Ground floor", job.parts.filter_map(it => it.number()).join(" "))

  frames = tab.bounding_boxes(css("article svg[role=img]"))
  yards = tab.bounding_boxes(css("article .outdoors"))
  for pose in Plan(job).carries.flat_map(it => it.poses()) {
    expect any at in 0..frames.size {
      scale = yards[at].width / F64(job.sheet().right)
      (x, y) = (yards[at].x + F64(pose.at.x) * scale, yards[at].y + F64(pose.at.y) * scale)
      380.0 * scale * 0.75 >= 5.0
        and holds(frames[at], BoundingBox { x, y, width: 0.0, height: 0.0 })
    }
  }
}

test "the sample's floors are enlarged on a drawing of 40 by 30 m, and not on one of 39 by 30" {
  set_time_limit(120s)
  tab = open_with(sample_school())
  change_setting(tab, "Drawing depth, m", "30")
  change_setting(tab, "Drawing width, m", "39")
  tab.click("Floor sheets")
  expect tab.count(css("article")) == 2 and tab.count(css(".enlargement")) == 0
  change_setting(tab, "Drawing width, m", "40")
  tab.click("Floor sheets")
  expect tab.texts(css(".enlargement h3")) == [
    "Part 1 of 1 · Alder Road Primary School · Ground floor · Delivery 1 of 1",
    "Part 1 of 1 · Alder Road Primary School · First floor · Delivery 1 of 1",
  ]
}
