// Dijkstra's search for the cells that a load can be carried through. It follows all the headings
// at once, as a set, and goes only as far as it's asked to, so that one search serves many panes.
import ./clearance { Pose }
import ./field { Cell, Field, Headings, only }

type Cost = Int where 0 <= it <= 1_000_000_000

const straight_cost = 50
const diagonal_cost = 71
const climb_cost = 600

// This keeps a route to a few long legs, where a staircase of short ones would be no longer.
const bend_cost = 40

// The load has got to this cell, at any of these headings, from the visit at `previous`.
data Visit { cell: Cell, arrivals: Headings, cost: Cost, previous: i32, stride: Cell }

pub type Search { visits: List<Visit>, waiting: Heap<Visit>, reached: List<Headings> }

fn is_cheaper(a: Visit, b: Visit) -> Bool { a.cost < b.cost }

pub fn Search.new(field: Field, start: Pose) -> Search {
  var first = List<Visit>()
  if field.has_room_for(start) and field.cell_of(start) is some(cell) {
    first.push(Visit { cell, arrivals: only(start.heading), cost: 0, previous: -1, stride: 0 })
  }

  Search {
    visits: [],
    waiting: Heap.of(first, is_cheaper),
    reached: List.filled(field.stands.size, u16(0)),
  }
}

pub fn Search.has_reached(self, field: Field, pose: Pose) -> Bool {
  field.cell_of(pose) is some(cell) and @reached[cell] & only(pose.heading) != 0
}

// The cells from the start to `end`, or none if the load can't get there.
pub fn Search.cells_to(edit self, field: Field, end: Pose) -> List<Cell>? {
  if not field.has_room_for(end) { return none }
  (cell, wanted) = (try field.cell_of(end), only(end.heading))
  while @reached[cell] & wanted == 0 { @visit(field, try @waiting.pop(is_cheaper)) }

  var cells = List<Cell>()
  var at: Int = try @visits.find_where(it => it.cell == cell and it.arrivals & wanted != 0)
  while at >= 0 {
    cells.push(@visits[at].cell)
    at = @visits[at].previous
  }

  cells.reversed()
}

// Goes everywhere that the load can.
pub fn Search.finish(edit self, field: Field) {
  while @waiting.pop(is_cheaper) is some(next) { @visit(field, next) }
}

fn Search.visit(edit self, field: Field, visit: Visit) {
  if visit.arrivals & ~@reached[visit.cell] == 0 { return }
  arrivals = after_turning(visit.arrivals & ~@reached[visit.cell], field.turns(visit.cell))
  @reached[visit.cell] |= arrivals
  from = Visit { ..visit, arrivals }
  @visits.push(from)

  row = field.row_size
  for stride in [1, -1, row, -row] { @offer(field, from, stride, straight_cost) }
  for stride in [row + 1, row - 1, 1 - row, -1 - row] { @offer(field, from, stride, diagonal_cost) }
  for stride in [field.floor_size, -field.floor_size] { @offer(field, from, stride, climb_cost) }
}

// Queues a step onward from the latest visit.
fn Search.offer(edit self, field: Field, from: Visit, stride: Cell, step_cost: Cost) {
  cell = from.cell + stride
  if not (0 <= cell < @reached.size) or from.arrivals & ~@reached[cell] == 0 { return }
  arrivals = from.arrivals & field.moves(from.cell, cell) & ~@reached[cell]
  if arrivals == 0 { return }

  crowding = 3 * field.crowding(cell) + field.squeeze(cell, arrivals)
  cost = from.cost + step_cost + crowding + (if stride == from.stride { 0 } else { bend_cost })
  @waiting.push(Visit { cell, arrivals, cost, previous: i32(@visits.size - 1), stride }, is_cheaper)
}

// All the headings that the load can turn to from these.
fn after_turning(arrivals: Headings, turns: Headings) -> Headings {
  var found = arrivals
  loop {
    wider = found | (found & turns).rotate_left(1) | (found.rotate_right(1) & turns)
    if wider == found { return found }
    found = wider
  }
}
