// How figures and findings are put into words, so that the screen and the sheets agree.
import ./rules/job { DeliveryJob, Job, floor_names }
import ./rules/job_plan { JobPlan, Summary }
import ./rules/lifting { Crew }
import ./rules/loading { Refusal }
import ./rules/pane { Pane }
import ./rules/pinches { Bearing, Pinch, Place, nearest_passage }
import ./rules/plan { Carry, LoadedRack }
import ./rules/router { Blockage }

pub fn meters(dm: Int) -> Text { "{tenths(dm)} m" }

// A weight is rounded up, so that one that's over a limit never looks as if it's on it.
pub fn kilograms(grams: Int) -> Text { "{tenths(grams.ceil_div(100))} kg" }

fn tenths(count: Int) -> Text { "{(count / 10).with_commas()}.{count % 10}" }

pub fn size(pane: Pane) -> Text { "{pane.width} × {pane.height}" }

// The length of the walk, or else a word or two for why there isn't one.
pub fn walk(carry: Carry) -> Text {
  match carry.outcome {
    :clear(found) => meters(found.distance_dm)
    :blocked(_) => "Blocked"
    :no_opening => "No opening"
    :unplaced(_) => "Unplaced"
  }
}

// It has no zeros at the end of its fraction, as in "6.4" or "10".
pub fn thickness(pane: Pane) -> Text {
  "{pane.thickness}".strip_suffix(".00")
    else "{pane.thickness}".strip_suffix("0")
    else "{pane.thickness}"
}

pub fn full_size(pane: Pane) -> Text { "{size(pane)} × {thickness(pane)}" }

pub fn lift(crew: Crew) -> Text {
  match crew {
    :people(count) => count.with_noun("person", "people")
    :lifting_gear => "Lifting gear"
  }
}

// As in "4 people and lifting gear".
pub fn labor(summary: Summary) -> Text {
  match (summary.largest_crew, summary.needs_gear) {
    (some(count), true) => "{lift(:people(count))} and lifting gear"
    (some(count), false) => lift(:people(count))
    (none, true) => lift(:lifting_gear)
    (none, false) => "–"
  }
}

pub fn holding(loaded: LoadedRack) -> Text {
  grams = loaded.carries.sum(carry => carry.pane.grams())
  "{loaded.carries.size} of {loaded.rack.slots.with_noun("pane")}, {kilograms(grams)}"
}

// How things stand once racks have been chosen. No rack was tried for a sent delivery's panes.
pub fn placing(plan: JobPlan) -> Text {
  sent = plan.deliveries.filter(it => it.delivery.is_sent)
  left_by_sent = sent.sum(it => it.plan.loading.unplaced.size)
  left = plan.unplaced_count() - left_by_sent
  other = if left_by_sent > 0 { "other " } else { "" }
  outcome = if left == 0 {
    "Every {other}pane is on a rack."
  } else {
    "{left.with_noun("{other}pane")} still unplaced: no rack has both room and a clear route."
  }

  if sent.is_empty() { return outcome }
  unplaced = if left_by_sent > 0 { ", with {left_by_sent.with_noun("pane")} unplaced" } else { "" }
  "{sent_ones(plan.job)} skipped as sent{unplaced}. {outcome}"
}

// As in "Deliveries 1, 2 and 4 were". At least one has to be sent.
pub fn sent_ones(job: Job) -> Text {
  var numbers = List<Text>()
  for at, delivery in job.deliveries {
    if delivery.is_sent { numbers.push("{at + 1}") }
  }

  last = numbers.pop() else panic("a delivery has been sent")
  if numbers.is_empty() { return "Delivery {last} was" }
  "Deliveries {numbers.join(", ")} and {last} were"
}

pub fn place_name(place: Place) -> Text {
  match place {
    :through(part) => part.title()
    :turn(some(part)) => "Turn by {part.number() else ""}"
    :turn(none) => "Turn"
    :gap(some(part), _) if part.shape is :wall(_) => "Gap by the wall"
    :gap(some(part), _) => "Gap by {part.title()}"
    :gap(none, _) => "Gap by the edge of the floor"
  }
}

pub fn room_at(pinch: Pinch) -> Text {
  is_overhead = pinch.spare() < pinch.spare_beside
  detail = match pinch.place {
    :gap(some(part), _) if part.shape is :rack(_) => ""
    :gap(some(part), bearing) if part.shape is not :wall(_) => ", {whereabouts(bearing)}"
    :gap(_, bearing) => " {whereabouts(bearing)}"
    _ if not is_overhead and pinch.rack is some(rack) => ", beside {rack.title()}"
    else => ""
  }

  side = if is_overhead { " overhead" } else { "" }
  "{place_name(pinch.place)}{detail}, with {pinch.spare()} mm to spare{side}."
}

// As in "4.0 m north and 0.5 m east of D1". Stairs are on two floors, so that says which.
fn whereabouts(bearing: Bearing) -> Text {
  number = bearing.landmark.number() else ""
  landmark = match bearing.landmark.shape {
    :opening(_) => "opening {number}"
    :stairs(_) => "the middle of {number} on the {floor_names[bearing.floor].lower_ascii()}"
    else => number
  }

  legs = [
    leg(bearing.offset.y, "north", "south"),
    leg(bearing.offset.x, "west", "east"),
  ].filter_map(it => it)
  if legs.is_empty() { "at {landmark}" } else { "{legs.join(" and ")} of {landmark}" }
}

fn leg(mm: Int, back: Str, forth: Str) -> Text? {
  if mm == 0 { return none }
  "{meters((mm.abs() + 50) / 100)} {if mm < 0 { back } else { forth }}"
}

// A sentence on why the pane has no clear route, or none if it has one.
pub fn problem(job: DeliveryJob, carry: Carry) -> Text? {
  match carry.outcome {
    :clear(_) => none
    :blocked(blockage) => why_blocked(job, carry, blockage)
    :unplaced(reason)
      if carry.pane.rack is not none or job.opening_part(carry.pane.opening) is not none =>
        why_unplaced(reason, carry.pane.rack)
    :unplaced(_) | :no_opening => "Opening {carry.pane.opening} isn't on the drawing."
  }
}

fn why_unplaced(reason: Refusal, rack: Text?) -> Text {
  letter = rack else return "It hasn't been given a rack."
  match reason {
    :no_rack => "Rack {letter} isn't on the drawing."
    :too_long => "It's longer than Rack {letter}."
    :no_slot => "Rack {letter} is full."
    :too_heavy => "It would overload Rack {letter}."
  }
}

fn why_blocked(job: DeliveryJob, carry: Carry, blockage: Blockage) -> Text {
  rack = "Rack {carry.pane.rack else ""}"
  match blockage.cause {
    :rack_in_the_way(part) => "{part.title()} is in the way."
    :too_low(part) => "There's too little headroom at {part.title()}."
    :too_tight => match nearest_passage(job, blockage.stop) {
      some(part) => "It's too tight near {part.title()}."
      none => "It's too tight between the walls."
    }
    :too_heavy_for_stairs => "It's too heavy for any crew on stairs."
    :no_room_at_rack => "There's no room to lift it off the front of {rack}."
    :rack_fouled(some(part)) =>
      "{rack} overlaps {if part.shape is :wall(_) { "a wall" } else { part.title() }}."
    :rack_fouled(none) => "{rack} has no floor under it."
    :no_way if job.opening_part(carry.pane.opening)?.floor != 0 => "No door or stairs lead there from {rack}, or that floor's outer walls have a gap.{overlap_note(job)}"
    :no_way =>
      "No door or stairs lead from {rack} to opening {carry.pane.opening}.{overlap_note(job)}"
  }
}

// Such flights look like a way up on the drawing.
fn overlap_note(job: Job) -> Text {
  for upper in job.parts {
    lower = job.parts.first_where(part => upper.is_over_well_of(part)) else continue
    numbers = [lower, upper].filter_map(part => part.number())
    return " Flights are closed where they overlap, as {numbers.join(" and ")} do. "
      + "Draw them side by side."
  }

  ""
}
