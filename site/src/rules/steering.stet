// Chooses the pane's heading all along a path. Carriers would rather walk it end first, turn it
// as little as they can, and keep its ends away from the walls.
import ./clearance { Heading, Pose, headings }
import ./field { Cell, Field, only }

type Effort = F64

const turn_effort = 1.5
const squeeze_effort = 0.1

// The search has found that the load can follow `cells`, from heading `first` to heading `last`.
pub fn steer(field: Field, cells: [Cell], first: Heading, last: Heading) -> List<Pose> {
  turns = best_turns(field, cells, last)
  var poses = List<Pose>(), heading = first
  for at, cell in cells {
    poses.push(field.pose_at(cell, heading))
    while turns[at][heading] != 0 {
      heading = (heading + turns[at][heading] + headings) % headings
      poses.push(field.pose_at(cell, heading))
    }
  }

  poses
}

// For each cell and heading, the way to turn there, or 0 to walk on. This works back from the end,
// with `efforts` holding what it takes to finish from each heading.
fn best_turns(field: Field, cells: [Cell], last: Heading) -> List<List<Turn>> {
  var efforts = List.filled(headings, F64.infinity()), turns = List<List<Turn>>()
  efforts[last] = 0.0
  for at in reverse 0..cells.size {
    if cells.get(at + 1) is some(next) { add_step(edit efforts, field, cells[at], next) }
    turns.push(choose_turns(edit efforts, field, cells[at]))
  }

  turns.reverse()
  turns
}

fn add_step(edit efforts: List<Effort>, field: Field, from: Cell, to: Cell) {
  allowed = field.moves(from, to)
  course = heading_of_step(field, (to - from).abs())
  for heading in 0..headings {
    skew = (heading - (course else heading)).abs()
    efforts[heading] += F64(min(skew, headings - skew))
    squeeze = field.squeeze(from, only(heading)) + field.squeeze(to, only(heading))
    efforts[heading] += F64(squeeze) * squeeze_effort
    if allowed & only(heading) == 0 { efforts[heading] = F64.infinity() }
  }
}

// A change of floors has no heading of its own.
fn heading_of_step(field: Field, stride: Cell) -> Heading? {
  if stride == 1 { return 0 }
  if stride == field.floor_size { return none }
  headings / 2 + (field.row_size - stride) * headings / 4
}

type Turn = Int where -1 <= it <= 1

// Lowers each heading's effort to that of turning to a better one. Two laps each way are enough
// for a saving to spread right round.
fn choose_turns(edit efforts: List<Effort>, field: Field, cell: Cell) -> List<Turn> {
  allowed = field.turns(cell)
  turning_to = List.filled_by(
    headings,
    heading => turn_effort + F64(field.squeeze(cell, only(heading))) * squeeze_effort,
  )
  var turns: List<Turn> = List.filled(headings, 0)
  for step in 0..4 * headings {
    is_clockwise = step >= 2 * headings
    low = if is_clockwise { headings - 1 - step % headings } else { step % headings }
    high = (low + 1) % headings
    (from, to) = if is_clockwise { (low, high) } else { (high, low) }
    if allowed & only(low) != 0 and efforts[to] + turning_to[to] < efforts[from] {
      efforts[from] = efforts[to] + turning_to[to]
      turns[from] = if is_clockwise { 1 } else { -1 }
    }
  }

  turns
}
