// Makes each kind of change that the page offers, through its own controls, to something picked at
// random. A change does nothing if the job has nothing for it to work on.
import json
import random { Rng }
import test_tabs { BrowserTab, css, wait }
import ./hand { Tool }
import ./rules/deliveries { can_join }
import ./rules/geometry { Point }
import ./rules/hut { glass }
import ./rules/job { DeliveryJob, Job, floor_names }
import ./rules/loading { Rack }
import ./rules/pane { Pane }
import ./rules/parts { Part }
import ./rules/sketch { put }
import ./visits { change_pane, change_setting, choose, click_at, drag, enter, hut_job, start_paste }

pub table Change  | needs_layout: Bool {
  move_rack       | true
  move_other_part | true
  stretch_wall    | true
  draw_wall       | true
  add_rack        | true
  add_door        | true
  add_opening     | true
  add_stairs      | true
  add_name        | true
  turn_part       | true
  reshape_part    | true
  remove_part     | true
  open_file       | true
  reorder_panes   | true
  nudge_rack      | false
  turn_rack       | false
  limit_rack      | false
  choose_rack     | false
  place_unplaced  | false
  place_all       | false
  start_delivery  | false
  join_delivery   | false
  set_due         | false
  toggle_sent     | false
  plan_deliveries | false
  change_pane     | false
  remove_pane     | false
  paste_panes     | false
  set_limit       | false
  set_clearance   | false
  set_gear_room   | false
  rename_job      | false
  resize_sheet    | false
  add_floor       | false
  remove_floor    | false
  start_blank     | false
  load_sample     | false
  reopen          | false
}

// It has something for every kind of change to work on. Rack B is further off than Rack A.
pub fn busy_job() -> Job {
  var job = hut.tall_hut()
  put(edit job, 0, 15_000, 12_000, :north, :rack(Rack { letter: "B" }))
  job.panes = [
    glass("P1", 1500, 1000, opening: "2"),
    Pane { ..glass("P2", 500, 1000), rack: "B" },
    glass("P3", 1000, 1000),
    Pane { ..glass("P4", 600, 600, opening: "2"), rack: none },
    glass("P5", 800, 600),
    Pane { ..glass("P6", 700, 600), rack: none },
  ]

  deliveries.start_at(edit job, 4)
  job
}

// This starts on the Plan screen, where `job` is what the page has open.
pub fn make_change(tab: BrowserTab, change: Change, job: Job, edit rng: Rng) {
  walls = job.parts.filter(it => it.shape is :wall(_))
  shown = show_any_delivery(tab, job, edit rng)
  match change {
    :move_rack | :move_other_part => {
      choices = shown.parts.filter(it => (it.shape is :rack(_)) == (change == :move_rack))
      part = rng.choice(choices) else return
      pick_up(tab, if change == :move_rack { :plan } else { :adjust }, part.floor)
      drag_away(tab, middle_of(part), edit rng)
    }
    :stretch_wall => {
      wall = rng.choice(walls) else return
      select(tab, wall)
      drag_away(tab, wall.end(), edit rng)
    }
    :draw_wall => {
      pick_up(tab, :wall, rng.below(job.floor_count))
      drag_away(tab, Point { x: rng.between(2000, 10_000), y: rng.between(2000, 8000) }, edit rng)
    }
    :add_rack | :add_stairs | :add_name => {
      pick_up(tab, tool_for(change), 0)
      click_at(tab, rng.between(2000, 18_000), rng.between(2000, 12_000))
    }
    :add_door | :add_opening => {
      wall = rng.choice(walls) else return
      pick_up(tab, tool_for(change), wall.floor)
      click_at(tab, middle_of(wall).x, middle_of(wall).y)
    }
    :remove_part => {
      select(tab, rng.choice(shown.parts) else return)
      tab.press("delete")
    }
    :nudge_rack | :turn_rack | :limit_rack => change_any_rack(tab, change, shown, edit rng)
    :turn_part | :reshape_part => {
      select(tab, rng.choice(shown.parts.filter(it => it.shape is not :wall(_))) else return)
      if change == :turn_part { return tab.press("r") }
      field = css(".inspector label:first-of-type input")
      if tab.count(field) == 1 { enter(tab, field, "{rng.between(1000, 2000)}") }
    }
    :choose_rack | :reorder_panes | :change_pane | :remove_pane =>
      change_any_pane(tab, change, job, edit rng)
    :place_unplaced => if tab.is_visible("Place unplaced panes") {
      tab.click("Place unplaced panes")
    }
    :place_all | :plan_deliveries => {
      tab.click("Schedule")
      if job.panes.is_empty() { return }
      tab.click(if change == :place_all { "Use the nearest racks" } else { "Plan the deliveries" })
    }
    :start_delivery => if shown.panes.size > 1 and not shown.deliveries[0].is_sent {
      visits.start_delivery(tab, shown.panes[rng.between(1, shown.panes.size - 1)].mark)
    }
    :join_delivery => {
      joinable = List.filled_by(job.deliveries.size, at => Int(at)).filter(at => can_join(job, at))
      visits.join_delivery(tab, (rng.choice(joinable) else return) + 1)
    }
    :toggle_sent => visits.toggle_sent(tab, rng.between(1, job.deliveries.size))
    :set_due => visits.set_due(tab, rng.between(1, job.deliveries.size), "Day {rng.below(1000)}")
    :paste_panes => paste_panes(tab, job, edit rng)
    :set_limit => change_setting(tab, "Each person in a team, kg", "{rng.between(5, 19)}")
    :set_clearance => change_setting(tab, "Room all round the glass, mm", "{rng.between(125, 500)}")
    :set_gear_room =>
      change_setting(tab, "Room all round with lifting gear, mm", "{rng.between(125, 600)}")
    :rename_job => change_setting(tab, "Job name", "{rng.below(1000)}")
    :resize_sheet => change_setting(tab, "Drawing width, m", "{rng.between(21, 30)}")
    :add_floor => if job.floor_count < floor_names.size { choose(tab, "Add a floor") }
    :remove_floor => if job.floor_count > 1 { choose(tab, "Remove the top floor") }
    :start_blank => choose(tab, "Start a blank job")
    :load_sample => choose(tab, "Load the sample school")
    :reopen => if job != hut_job() {
      tab.store(:local, "replaced jobs", "[{json.encode(hut_job())}]")
      choose(tab, "Reopen Hut, with 3 panes")
    }
    :open_file => {
      tab.add_file("hut.json", "application/json", json.encode(hut_job()).bytes)
      choose(tab, "Open a file…")
      tab.drop_files(css(".drop-zone"), ["hut.json"])
    }
  }
}

// Returns that delivery as a job of its own.
pub fn show_any_delivery(tab: BrowserTab, job: Job, edit rng: Rng) -> DeliveryJob {
  at = rng.below(job.deliveries.size)
  if job.deliveries.size > 1 { visits.show_delivery(tab, at + 1) }
  job.only(at)
}

table tool_for(change: Change) -> Tool {
  :add_rack    => :rack
  :add_door    => :door
  :add_opening => :opening
  :add_stairs  => :stairs
  else         => :room
}

fn middle_of(part: Part) -> Point {
  Point { x: (part.at.x + part.end().x) / 2, y: (part.at.y + part.end().y) / 2 }
}

pub fn pick_up(tab: BrowserTab, tool: Tool, floor: Int) {
  tab.click(floor_names[floor])
  tab.click(tool.label)
}

fn select(tab: BrowserTab, part: Part) {
  pick_up(tab, :adjust, part.floor)
  click_at(tab, middle_of(part).x, middle_of(part).y)
}

fn drag_away(tab: BrowserTab, from: Point, edit rng: Rng) {
  shifts = [-750, -500, 500, 750]
  drag(tab, (from.x, from.y), (from.x + shifts[rng.below(4)], from.y + shifts[rng.below(4)]))
}

fn change_any_rack(tab: BrowserTab, change: Change, shown: DeliveryJob, edit rng: Rng) {
  if shown.racks().is_empty() { return }
  tab.click(css(".racks button:nth-child({rng.between(1, shown.racks().size)})"))
  match change {
    :nudge_rack => tab.press(["left", "right", "up", "down"][rng.below(4)])
    :turn_rack => tab.click("Turn")
    else => enter(tab, "Most panes", "{rng.between(1, 3)}")
  }
}

fn change_any_pane(tab: BrowserTab, change: Change, job: Job, edit rng: Rng) {
  pane = rng.choice(job.panes) else return
  if change == :reorder_panes {
    tab.press_in("Move {pane.mark}", "space")
    tab.press(if pane == job.panes[0] { "down" } else { "up" })
    return tab.press("space")
  }

  if change == :choose_rack {
    alone = job.each_delivery().first_where(it => it.panes.has(pane)) else panic("it's in one")
    choices = alone.racks().map(it => it.letter) + ["None"]
    other = rng.choice(choices.filter(it => it != (pane.rack else "None"))) else return
    tab.click("Trace {pane.mark}")
    return tab.type("Rack for {pane.mark}", other)
  }

  // An earlier change's toast may cover the button for this long.
  wait(6s)
  if change == :remove_pane {
    for button in ["Schedule", "Change {pane.mark}", "Remove pane"] { tab.click(button) }
    return
  }

  change_pane(tab, pane.mark, width: rng.between(300, 2800), place: rng.between(1, job.panes.size))

  // The form stays open if a sent delivery can't take the change.
  if job.has_sent_delivery() and tab.is_visible("Cancel") { tab.click("Cancel") }
}

fn paste_panes(tab: BrowserTab, job: Job, edit rng: Rng) {
  keeps_schedule = rng.chance(0.7)
  batch = rng.below(1_000_000)
  start_paste(tab, "G{batch} 1 900 700 6\nH{batch} 2 1400 600 6")
  if keeps_schedule and not job.has_sent_delivery() { tab.click("Replace the present schedule") }
  tab.click("Take 2 panes")
}
