type Position = Int where 0 <= it <= 5000
type Extent = Int where 1 <= it <= 2000
type Hundreds = Int where 1 <= it <= 50

test "the field agrees with the proved check about every slide and turn" (
  x: Position,
  y: Position,
  width: Extent,
  depth: Extent,
  length: Hundreds,
  heading: Heading,
) {
  load = Load { length: length * 100, height: 1000, beside: 150 }
  expect_agreement(load, Rect { left: x, top: y, right: x + width, bottom: y + depth }, heading)
}

test "the longest pane can't slide or swing over a lone jamb" (
  x: Position,
  y: Position,
  heading: Heading,
) {
  load = Load { length: 5000, height: 1000, beside: 125 }
  for (width, depth) in [(1, 150), (150, 1)] {
    expect_agreement(load, Rect { left: x, top: y, right: x + width, bottom: y + depth }, heading)
  }
}

fn expect_agreement(load: Load, rect: Rect, heading: Heading) {
  obstacle = Obstacle { floor: 0, rect }
  field = Field(Job { width_m: 5, depth_m: 5 }, Course { obstacles: [obstacle], flights: [] }, load)
  for row in 2..21 {
    for cell in row * field.row_size + 2..(row + 1) * field.row_size - 2 {
      from = field.pose_at(cell, heading)
      expect field.has_room_for(from) == (load.first_hit(from, from, [obstacle]) is none)
      can_turn =
        load.first_hit(from, field.pose_at(cell, (heading + 1) % headings), [obstacle]) is none
      expect (field.turns(cell) & only(heading) != 0) == can_turn
      for next in [
        cell + 1,
        cell + field.row_size - 1,
        cell + field.row_size,
        cell + field.row_size + 1,
      ] {
        can_move = load.first_hit(from, field.pose_at(next, heading), [obstacle]) is none

        // The field doesn't cut corners, so a diagonal also needs room on both sides of it.
        to = field.pose_at(next, heading).at
        corners = [Point { x: to.x, y: from.at.y }, Point { x: from.at.x, y: to.y }]
        has_room = corners.all(at => field.has_room_for(Pose { ..from, at }))
        expect (field.moves(cell, next) & only(heading) != 0) == (can_move and has_room)
      }
    }
  }
}
