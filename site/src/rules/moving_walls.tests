// Moves walls in random drawings, and judges the rooms by a slow model that reads only the walls.
import random { Rng }
import ./editing { add_part, move_part }
import ./geometry { Facing, Point, Rect, grid }
import ./job { Job }
import ./job_file { is_sound }
import ./obstacles { wall_pieces }
import ./parts { Part }
import ./walls { add_wall }

fn line_of(wall: Part) -> Rect { Rect.between(wall.at, wall.end()) }

fn walls_of(job: Job) -> List<Part> { job.parts.filter(it => it.shape is :wall(_)) }

// Everything is on a few lines, so that walls often meet, cross and lie over one another.
fn any_point(edit rng: Rng) -> Point { Point { x: 500 * rng.below(7), y: 500 * rng.below(7) } }

// It has some rooms, whose sides may be in two pieces, and some loose walls.
fn any_drawing(edit rng: Rng) -> Job {
  var job = Job { width_m: 5, depth_m: 5 }
  for _ in 0..rng.between(1, 3) {
    (a, c) = (any_point(edit rng), any_point(edit rng))
    corners = [a, Point { ..a, x: c.x }, c, Point { ..a, y: c.y }]
    for at, from in corners {
      to = corners[(at + 1) % 4]
      joint = if rng.chance(0.3) {
        Rect.between(from, to).nearest_to(any_point(edit rng))
      } else {
        to
      }

      add_wall(edit job, 0, from, joint)
      add_wall(edit job, 0, joint, to)
    }
  }

  for _ in 0..rng.below(4) {
    add_wall(edit job, 0, any_point(edit rng), any_point(edit rng))
  }

  job
}

data Move { before: Job, after: Job, was: Part, now: Part, to: Point }

// Later moves start from what the earlier ones left.
fn some_moves(take job: Job, edit rng: Rng) -> List<Move> {
  var moves = List<Move>()
  for _ in 0..4 {
    was = rng.choice(walls_of(job)) else break
    (before, to) = (copy job, any_point(edit rng))
    move_part(edit job, was.id, to.minus(was.at))
    now = job.part(was.id) else panic("a move removes nothing")
    moves.push(Move { before, after: job, was, now, to })
  }

  moves
}

// The floor that the wall passed over, which may fairly go from one room to another.
fn Move.swept(self) -> Rect { line_of(@was).joined(line_of(@now)) }

// Numbers the rooms, and the yard, by the middles of their squares. Doors count as shut.
fn rooms_of(job: Job) -> Map<Point, Int> {
  lines = walls_of(job).map(line_of)
  bounds = Rect { left: -500, top: -500, right: 3500, bottom: 3500 }
  var rooms = Map<Point, Int>()
  for x in -250..3500 by 500 {
    for y in -250..3500 by 500 {
      number = rooms.size
      var waiting: List<Point> = [Point { x, y }]
      while waiting.pop() is some(square) {
        if rooms.has(square) or not bounds.holds(square) { continue }
        rooms[square] = number
        for way in Facing.all {
          if not lines.any(it => it.holds(square.toward(way, 250))) {
            waiting.push(square.toward(way, 500))
          }
        }
      }
    }
  }

  rooms
}

test "no move of a wall joins two rooms, or a room and the yard" (seed: u64) {
  set_time_limit(120s)
  var rng = random.new(seed)
  for move in some_moves(any_drawing(edit rng), edit rng) {
    earlier = rooms_of(move.before)
    var came_from = Map<Int, Int>()
    for square, room in rooms_of(move.after) {
      if move.swept().holds(square) { continue }
      expect came_from.get_or_insert(room, earlier[square]) == earlier[square]
    }
  }
}

test "no move of a wall puts a doorway through one that stayed where it was" (seed: u64) {
  set_time_limit(120s)
  var rng = random.new(seed), job = any_drawing(edit rng)
  for _ in 0..3 { _ = add_part(edit job, :door, 0, 0, any_point(edit rng)) }
  for move in some_moves(job, edit rng) {
    for wall in walls_of(move.before).filter(it => move.after.parts.has(it)) {
      pieces = wall_pieces(move.after.parts, wall)
      expect wall_pieces(move.before.parts, wall).all(piece => pieces.any(it => it.covers(piece)))
    }
  }
}

fn meet(a: Rect, b: Rect) -> Bool { a.grown(1).overlaps(b) }

// Whether walls run all the way across from the moved one to this one.
fn Move.is_tied_to(self, other: Part) -> Bool {
  lines = walls_of(@after).map(line_of)
  shift = @now.at.minus(@was.at)
  :wall(length) = @was.shape else panic("it's a wall")
  List.filled_by(length / grid + 1, it => @was.at.toward(@was.facing, it * grid)).any(start => {
    line_of(other).holds(start) and [1, 2, 3, 4, 5, 6, 7].all(eighth => {
      on_the_way = Point { x: start.x + shift.x * eighth / 8, y: start.y + shift.y * eighth / 8 }
      lines.any(it => it.holds(on_the_way))
    })
  })
}

test "walls that met stay joined, and new ones only fill gaps" (seed: u64) {
  set_time_limit(120s)
  var rng = random.new(seed)
  for move in some_moves(any_drawing(edit rng), edit rng) {
    expect is_sound(move.after)
    expect move.now.at.x == move.to.x or move.now.at.y == move.to.y
    (before, after) = (walls_of(move.before), walls_of(move.after))
    for a, first in before {
      for b, second in before {
        if first == move.was and meet(line_of(first), line_of(second)) {
          expect meet(line_of(move.now), line_of(after[b])) or move.is_tied_to(after[b])
        } else if second != move.was and meet(line_of(first), line_of(second)) {
          expect meet(line_of(after[a]), line_of(after[b]))
        }
      }
    }

    for piece in after[before.size..] {
      expect move.swept().covers(line_of(piece))
      for other in after.filter(it => it != piece and meet(line_of(it), line_of(piece))) {
        shared = line_of(other).shared_with(line_of(piece))
        expect shared.width() == 0 and shared.height() == 0
      }
    }
  }
}
