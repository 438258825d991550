import random { Rng }
import test_tabs { BrowserTab, css, wait }
import ./changes { Change, busy_job, make_change, pick_up, show_any_delivery }
import ./rules/deliveries
import ./rules/job { floor_names }
import ./views/routes { line_of }
import ./sheet_reading { marks_on_sheet, sheet_selector }
import ./visits { enter, open_with, pull, stored_job }
import ./wording
import ./rules/plan { Plan }

with test_tabs

// The deliveries, the positions, the routes and the loading order that the page shows are all this
// job's. They're compared with a plan for each delivery that's made afresh, outside the page.
fn expect_shown(tab: BrowserTab, job: Job) {
  expect stored_job(tab) == job
  plans = job.each_delivery().map(alone => Plan(alone))

  // Changing screens drops a draft, and would hide one that was left behind. So this looks first.
  if tab.count(css("#board")) == 0 { tab.click("Plan") }
  floor = floor_names.find_where(it => tab.name_of(css("#board")) == "{it} plan")
    else panic("the drawing is named for its floor")
  shown = tab.texts(css(".summaries tbody tr > :first-child button"))
      .find(tab.texts(css(".summaries [aria-current=true]"))[0])
    else panic("one is on show")
  expect_drawn(tab, "#board", plans[shown], floor)
  expect tab.texts(css(".order b")) == job.panes.map(it => it.mark)
  expect visits.walks(tab) == plans.flat_map(it => it.carries.map(wording.walk))
  expect visits.first_panes(tab) == plans.filter_map(it => it.job.panes.first()?.mark)
  for at, delivery in job.deliveries {
    expect tab.value("Delivery {at + 1} due") == delivery.due
    expect tab.is_checked("Delivery {at + 1} sent") == delivery.is_sent
  }

  numbers = List.filled_by(plans.size, at => if plans.size > 1 { some(at + 1) } else { none })
  tab.click("Floor sheets")
  for at, fresh in plans {
    for level in 0..job.floor_count {
      if plans.size == 1 or fresh.uses_floor(level) {
        expect_drawn(tab, sheet_selector(floor_names[level], numbers[at]), fresh, level)
      }
    }
  }

  tab.click("Loading sheets")
  expect tab.count(css("figure"))
    == plans.sum(fresh => fresh.racks().count(it => not it.carries.is_empty()))
  for at, fresh in plans {
    for loaded in fresh.racks() {
      expect marks_on_sheet(tab, loaded.part.title(), numbers[at])
        == loaded.carries.map(it => it.pane.mark)
    }
  }

  tab.click("Plan")
}

fn expect_drawn(tab: BrowserTab, drawing: Str, fresh: Plan, floor: Int) {
  clear = fresh.carries.filter(it => it.outcome is :clear(_))
  expect tab.attribute(css("{drawing} .faint"), "d")
    == clear.map(it => line_of(it.poses(), floor)).join("")
  expect tab.count(css("{drawing} .rack"))
    == fresh.job.parts.count(it => it.floor == floor and it.shape is :rack(_))
  for part in fresh.job.parts {
    if part.floor == floor and part.shape is :rack(rack) {
      expect tab.attribute(css("{drawing} [data-rack={rack.letter}] path"), "transform")
        == "translate({part.at.x} {part.at.y}) rotate({Int(part.facing) * 90})"
    }
  }
}

// The model of Undo: every version of the job in a plain list, and which of them is open.
type Versions { jobs: List<Job>, at: Int = 0 }

fn Versions.expect_open(self, tab: BrowserTab) {
  expect_shown(tab, @jobs[@at])
  expect tab.is_disabled("Undo") == (@at == 0)
  expect tab.is_disabled("Redo") == (@at == @jobs.size - 1)
}

// A change is one step, unless it leaves the job as it was.
fn Versions.change(edit self, tab: BrowserTab, kind: Change, edit rng: Rng) -> Bool {
  make_change(tab, kind, @jobs[@at], edit rng)
  changed = stored_job(tab)
  is_a_step = changed != @jobs[@at]
  if is_a_step {
    @at += 1
    @jobs.truncate(@at)
    @jobs.push(changed)
  }

  @expect_open(tab)
  is_a_step
}

fn Versions.go_to(edit self, tab: BrowserTab, wanted: Int) {
  while @at != wanted {
    tab.click(if wanted < @at { "Undo" } else { "Redo" })
    @at += (wanted - @at).sign()
    @expect_open(tab)
  }
}

// Holds a rack somewhere else until its routes are drawn, and then thinks better of it.
fn abandon_a_drag(tab: BrowserTab, job: Job, edit rng: Rng) {
  shown = show_any_delivery(tab, job, edit rng)
  rack = rng.choice(shown.parts.filter(it => it.shape is :rack(_))) else return
  pick_up(tab, :plan, rack.floor)
  pull(tab, (rack.at.x, rack.at.y), (5000, 8500))
  wait(200ms)
  tab.press(if rng.chance(0.5) { "escape" } else { "ctrl+z" })
  tab.pointer_up()
}

// Sometimes goes back and forward a little. Opening another job is always taken back, so that the
// rest of the run has the busy one to work on.
fn Versions.wander(edit self, tab: BrowserTab, after: Change, edit rng: Rng) {
  if after is :start_blank | :load_sample | :reopen | :open_file {
    @go_to(tab, max(@at - 1, 0))
  } else if rng.chance(0.3) {
    @go_to(tab, max(@at - rng.between(1, 2), 0))
    @go_to(tab, min(@at + rng.below(2), @jobs.size - 1))
  }
}

// A run takes seconds, so these have a few fixed seeds, in place of hundreds of generated ones.
test "random runs of changes can be undone and redone" {
  set_time_limit(10m)
  var rng = random.new(each(1..=8)), versions = Versions { jobs: [busy_job()] }
  tab = open_with(busy_job())
  kinds = Change.all.filter(it => not it.needs_layout)
  for _ in 0..12 {
    kind = kinds[rng.below(kinds.size)]
    _ = versions.change(tab, kind, edit rng)
    versions.wander(tab, kind, edit rng)
  }

  versions.go_to(tab, 0)
  versions.go_to(tab, versions.jobs.size - 1)
}

// This one has the changes that need a pointer too, so it runs in Chromium.
test "a long run with every kind of change can be undone and redone" {
  set_time_limit(10m)
  var rng = random.new(1), kinds: List<Change> = copy Change.all
  var versions = Versions { jobs: [busy_job()] }
  tab = open_with(busy_job())
  rng.shuffle(edit kinds)
  for kind in kinds {
    // If the run has left it nothing to work on, it's tried on an earlier job.
    while not versions.change(tab, kind, edit rng) {
      if versions.at == 0 { panic("{kind.name} changed nothing") }
      versions.go_to(tab, versions.at - 1)
    }

    if kind is :move_rack | :reorder_panes {
      abandon_a_drag(tab, versions.jobs[versions.at], edit rng)
      versions.expect_open(tab)
    }

    versions.wander(tab, kind, edit rng)
  }

  expect versions.jobs.size > 10
  versions.go_to(tab, 0)
  versions.go_to(tab, versions.jobs.size - 1)
}

// What the loading sheets that say "Sent" tell the supplier: each rack, and its panes and sizes.
fn sent_sheets(tab: BrowserTab) -> List<Text> {
  tab.click("Loading sheets")
  cells = tab.texts(css("article:has(.sent):has(figure) :is(h2, tbody tr > :nth-child(-n+3))"))
  tab.click("Plan")
  cells
}

test "while a delivery is ticked, no run of changes rewrites what the supplier was sent" {
  set_time_limit(10m)
  var rng = random.new(each(1..=3)), job = busy_job()
  deliveries.start_at(edit job, 1)
  job.deliveries[1].is_sent = true
  tab = open_with(job)
  sent = sent_sheets(tab)
  expect sent.join(" ") == "Rack A 1 P3 1000 × 1000 × 10 Rack B 1 P2 500 × 1000 × 10"
  var kinds = Change.all.filter(it => {
    not it.needs_layout and it is not :toggle_sent | :start_blank | :load_sample | :reopen
  })

  kinds += [:choose_rack, :change_pane, :remove_pane, :limit_rack]
  rng.shuffle(edit kinds)
  for kind in kinds {
    make_change(tab, kind, stored_job(tab), edit rng)
    expect sent_sheets(tab) == sent
  }
}

test "Undo goes back 200 changes, and a reload clears it" {
  set_time_limit(120s)
  tab = open_with(Job {})
  tab.click("Settings")
  for count in 1..=201 { enter(tab, "Job name", "Version {count}") }
  for _ in 0..200 { tab.click("Undo") }
  expect tab.texts(css("h1")) == ["Version 1"] and tab.is_disabled("Undo")
  tab.click("Redo")
  tab.reload()
  expect tab.texts(css("h1")) == ["Version 2"]
    and tab.is_disabled("Undo")
    and tab.is_disabled("Redo")
}

test "when the browser can't save, Undo still brings back the position and the route together" {
  tab = open_with(visits.hut_job())
  tab.set_storage_full(true)
  tab.click(css(".racks button"))
  tab.press("down")
  expect visits.walks(tab) == ["11.0 m", "11.0 m", "11.0 m"]
  tab.click("Undo")
  expect_shown(tab, visits.hut_job())
}
