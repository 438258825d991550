// The sample job. One of its panes is too long for the landing and one has no rack, so that there's
// something to sort out.
import ./geometry { Facing }
import ./job { Job }
import ./loading { Rack }
import ./pane { Pane, Thickness }
import ./parts { Door, Stairs }
import ./sketch { put, put_box }

pub fn sample_school() -> Job {
  var job = Job {
    name: "Alder Road Primary School",
    depth_m: 21,
    floor_count: 2,
    panes: schedule(),
  }

  draw_ground_floor(edit job)
  draw_first_floor(edit job)
  put(edit job, 0, 12_500, 19_000, :north, :rack(Rack { letter: "A" }))
  put(edit job, 0, 21_000, 19_000, :north, :rack(Rack { letter: "B", length: 3000 }))
  put(edit job, 0, 29_500, 19_500, :north, :rack(Rack { letter: "C", length: 3000, slots: 6 }))
  job
}

// Both floors have rooms on each side of a corridor.
fn draw_teaching_block(edit job: Job, floor: Int) {
  put_box(edit job, floor, 3000, 2000, 26_000, 16_000)
  put(edit job, floor, 3000, 8000, :east, :wall(14_000))
  put(edit job, floor, 20_000, 8000, :east, :wall(6000))
  put(edit job, floor, 3000, 10_000, :east, :wall(23_000))
  for x in [10_000, 17_000, 20_000] { put(edit job, floor, x, 2000, :south, :wall(6000)) }
  for x in [10_000, 20_000] { put(edit job, floor, x, 10_000, :south, :wall(6000)) }
}

fn draw_ground_floor(edit job: Job) {
  draw_teaching_block(edit job, 0)
  put(edit job, 0, 15_000, 10_000, :south, :wall(6000))
  for y in [2000, 16_000] { put(edit job, 0, 26_000, y, :east, :wall(7000)) }
  put(edit job, 0, 33_000, 2000, :south, :wall(14_000))
  put(edit job, 0, 17_750, 6000, :north, :stairs(Stairs { number: "S1", length: 3600 }))

  put_door(edit job, 0, 17_750, 16_000, :south, 1600)
  put_door(edit job, 0, 17_750, 10_000, :south, 1400)
  put_door(edit job, 0, 3000, 9000, :west, 1000)
  put_door(edit job, 0, 29_500, 16_000, :south, 1800, height: 2400)
  put_door(edit job, 0, 26_000, 9000, :east, 1400)
  for x in [8500, 15_500, 21_500] { put_door(edit job, 0, x, 8000, :north, 900) }
  for x in [8500, 13_500, 21_500] { put_door(edit job, 0, x, 10_000, :south, 850) }

  for x in [5000, 8000, 12_000, 15_000, 23_000] { put_opening(edit job, 0, x, 2000, :south) }
  for x in [23_000, 12_500, 8000, 5000] { put_opening(edit job, 0, x, 16_000, :north) }
  put_opening(edit job, 0, 29_500, 2000, :south)
  for y in [5000, 9000, 13_000] { put_opening(edit job, 0, 33_000, y, :west) }

  put_names(edit job, 0, 5500, [
    (5500, "Class 1"), (12_500, "Class 2"), (24_000, "Class 3"), (28_000, "Hall"),
  ])
  put_names(edit job, 0, 13_000, [
    (5500, "Nursery"), (11_500, "Office"), (16_250, "Lobby"), (24_000, "Staff room"),
  ])
}

fn draw_first_floor(edit job: Job) {
  draw_teaching_block(edit job, 1)
  for x in [8500, 15_500, 21_500] { put_door(edit job, 1, x, 8000, :north, 900) }
  for x in [8500, 16_000, 21_500] { put_door(edit job, 1, x, 10_000, :south, 900) }

  for x in [5000, 8000, 12_000, 15_000, 23_000] { put_opening(edit job, 1, x, 2000, :south) }
  for x in [23_000, 17_000, 12_500, 6500] { put_opening(edit job, 1, x, 16_000, :north) }

  put_names(edit job, 1, 5500, [(5500, "Class 4"), (12_500, "Class 5"), (24_000, "Class 6")])
  put_names(edit job, 1, 13_000, [(5500, "Art room"), (12_500, "Library"), (24_000, "Music")])
}

fn put_door(
  edit job: Job,
  floor: Int,
  x: Int,
  y: Int,
  facing: Facing,
  width: Int,
  height: Int = 2050,
) {
  put(edit job, floor, x, y, facing, :door(Door { number: job.next_number("D", 1), width, height }))
}

fn put_opening(edit job: Job, floor: Int, x: Int, y: Int, facing: Facing) {
  put(edit job, floor, x, y, facing, :opening(job.next_opening_number(floor)))
}

fn put_names(edit job: Job, floor: Int, y: Int, rooms: [(Int, Str)]) {
  for (x, name) in rooms { put(edit job, floor, x, y, :south, :room(name)) }
}

fn schedule() -> List<Pane> {
  lines: List<(Text, Int, Int, Thickness, Text?)> = [
    ("101", 1800, 1200, 8, "B"),
    ("102", 1800, 1200, 8, "B"),
    ("103", 1800, 1200, 8, "B"),
    ("104", 1800, 1200, 8, "B"),
    ("105", 1200, 900, 6.4, "B"),
    ("106", 1200, 900, 6.4, "B"),
    ("107", 2900, 1100, 6.4, "B"),
    ("108", 1200, 1200, 8, "B"),
    ("109", 1800, 1200, 8, "B"),
    ("1", 1800, 1400, 8, "A"),
    ("2", 1800, 1400, 8, "A"),
    ("3", 1800, 1400, 8, "A"),
    ("4", 1800, 1400, 8, "A"),
    ("5", 1800, 1400, 8, "A"),
    ("6", 1200, 1200, 8, "A"),
    ("7", 900, 1200, 6.4, none),
    ("8", 1200, 900, 8.8, "A"),
    ("9", 1200, 900, 8.8, "A"),
    ("10", 2800, 2000, 10.8, "C"),
    ("11", 1200, 2800, 8.8, "C"),
    ("12", 1200, 2800, 8.8, "C"),
    ("13", 1200, 2800, 8.8, "C"),
  ]

  List.filled_by(lines.size, at => {
    (opening, width, height, thickness, rack) = lines[at]
    Pane { mark: "P{(at + 1).zero_pad(2)}", opening, width, height, thickness, rack }
  })
}
