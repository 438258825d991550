// All that the foreman has decided. The routes and the loading are worked out from this and are
// never stored, so bringing back a Job brings them back with it.
import json { Json }
import unicode
import ./geometry { Point, Rect }
import ./lifting { Limits }
import ./loading { Rack }
import ./pane { Pane }
import ./parts { Part }

pub const floor_names: List<Text> = ["Ground floor", "First floor", "Second floor", "Third floor"]

pub type Meters = Int where 5 <= it <= 100, "Give 5 to 100 m."
pub type FloorCount = Int where 1 <= it <= 4

// The search relies on this being at least half of the grid.
pub type SideRoom = Int where 125 <= it <= 600, "Give 125 to 600 mm."
pub type LiftRoom = Int where 0 <= it <= 1000, "Give 0 to 1000 mm."

pub data Clearance is Json {
  // The room for hands and shoulders, on each side of the glass and beyond each end.
  beside: SideRoom = 150,
  // What a carry adds to the pane's height, under it and over it together.
  above: LiftRoom = 300,
  // A pane that needs lifting gear keeps this much room all round, if it's more than `beside`.
  beside_gear: SideRoom = 300,
}

// A run of the fitting order, from the pane whose turn is `start` up to the next delivery. Its id
// stays the same when the deliveries are renumbered.
pub data Delivery is Json { key id: Int = 0, start: Int = 0, due: Text = "", is_sent: Bool = false }

pub data Job is Json {
  name: Text = "New job",
  width_m: Meters = 36,
  depth_m: Meters = 22,
  floor_count: FloorCount = 1,
  // These include every delivery's racks.
  parts: List<Part> = [],
  // These are in fitting order.
  panes: List<Pane> = [],
  deliveries: List<Delivery> = [Delivery {}],
  limits: Limits = Limits {},
  clearance: Clearance = Clearance {},
}

// One delivery's panes and racks, with the building and the settings, which is what's planned. A
// rack's letter means something only in one of these, since each delivery has its own Rack A.
pub type DeliveryJob = Job where it.deliveries.size == 1

pub fn Job.sheet(self) -> Rect {
  Rect { left: 0, top: 0, right: @width_m * 1000, bottom: @depth_m * 1000 }
}

// The nearest point of the grid that's on the sheet.
pub fn Job.grid_point(self, point: Point) -> Point { @sheet().nearest_to(point).snapped() }

// The deliveries share out the whole fitting order, and only a job with no panes has an empty one.
pub fn Job.has_unbroken_runs(self) -> Bool {
  @deliveries.first()?.start == 0 and every at in 1..@deliveries.size {
    @deliveries[at - 1].start < @deliveries[at].start < @panes.size
  }
}

pub fn Job.turn_of(self, mark: Str) -> Int? { @panes.find_where(it => it.mark == mark) }

pub fn Job.position_of(self, delivery_id: Int) -> Int? {
  @deliveries.find_where(it => it.id == delivery_id)
}

pub fn Job.has_sent_delivery(self) -> Bool { @deliveries.any(it => it.is_sent) }

// The turn after the last of the delivery at this position.
pub fn Job.end_of(self, at: Int) -> Int { @deliveries.get(at + 1)?.start else @panes.size }

// The position of the delivery that has this turn's pane.
pub fn Job.delivery_at(self, turn: Int) -> Int {
  @deliveries.find_last_where(it => it.start <= turn) else panic("the first delivery starts at 0")
}

// The job as it would be if this delivery's panes and racks were the whole of it.
pub fn Job.only(self, at: Int) -> DeliveryJob {
  claim Job { ..result, parts: @parts, panes: @panes, deliveries: @deliveries } == self
  claim every part in result.parts { @parts.has(part) }
  claim every part in @parts {
    result.parts.has(part) != (part.shape is :rack(rack) and rack.delivery != @deliveries[at].id)
  }

  delivery = @deliveries[at]
  Job {
    ..self,
    parts: @parts_for(delivery.id),
    panes: @panes[delivery.start..@end_of(at)],
    deliveries: [Delivery { ..delivery, start: 0 }],
  }
}

pub fn Job.each_delivery(self) -> List<DeliveryJob> {
  List.filled_by(@deliveries.size, at => @only(at))
}

pub fn Job.parts_for(self, delivery_id: Int) -> List<Part> {
  @parts.filter(part => part.is_there_for(delivery_id))
}

pub fn Job.next_part_id(self) -> Int { (@parts.map(part => part.id).max() else -1) + 1 }

pub fn Job.part(self, id: Int) -> Part? { @parts.first_where(part => part.id == id) }

pub fn Job.replace_part(edit self, take part: Part) {
  if @parts.find_where(it => it.id == part.id) is some(at) { @parts[at] = part }
}

pub fn Job.walls_on(self, floor: Int) -> List<Part> {
  @parts.filter(it => it.floor == floor and it.shape is :wall(_))
}

pub fn Job.is_in_a_wall(self, part: Part) -> Bool { @parts.any(wall => part.is_set_in(wall)) }

pub fn Job.racks(self) -> List<Rack> {
  @parts.filter_map(part => if part.shape is :rack(rack) { some(rack) } else { none })
}

pub fn DeliveryJob.rack_part(self, letter: Str) -> Part? {
  @parts.first_where(part => part.shape is :rack(rack) and rack.letter == letter)
}

// The rack that the pane is meant for.
pub fn DeliveryJob.rack_for(self, pane: Pane) -> Part? {
  claim if result is some(part) {
    @parts.has(part) and part.shape is :rack(rack) and pane.rack == rack.letter
  }

  claim if result is none {
    every rack in @racks() { pane.rack != rack.letter }
  }

  @rack_part(try pane.rack)
}

pub fn Job.opening_part(self, number: Str) -> Part? {
  claim if result is some(part) {
    @parts.has(part) and part.shape is :opening(drawn) and is_same_name(drawn, number)
  }

  claim if result is none {
    every part in @parts {
      not (part.shape is :opening(drawn) and is_same_name(drawn, number))
    }
  }

  @parts.first_where(part => part.shape is :opening(drawn) and is_same_name(drawn, number))
}

pub fn is_same_name(a: Str, b: Str) -> Bool { unicode.lower(a) == unicode.lower(b) }

pub fn Job.has_number(self, number: Str) -> Bool {
  @parts.any(part => part.number() is some(drawn) and is_same_name(drawn, number))
}

pub fn Job.next_number(self, prefix: Str, first: Int) -> Text {
  var number = first
  while @has_number("{prefix}{number}") { number += 1 }
  "{prefix}{number}"
}

// Openings count from 1 on the ground floor, from 101 on the first, and so on.
pub fn Job.next_opening_number(self, floor: Int) -> Text { @next_number("", floor * 100 + 1) }
