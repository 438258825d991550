// Short ways to draw a job in code, for the sample school and for tests.
import ./geometry { Facing, Point }
import ./job { Job }
import ./parts { Part, Shape }

pub fn put(edit job: Job, floor: Int, x: Int, y: Int, facing: Facing, take shape: Shape) {
  job.parts.push(Part { id: job.parts.size, floor, at: Point { x, y }, facing, shape })
}

pub fn put_box(edit job: Job, floor: Int, left: Int, top: Int, right: Int, bottom: Int) {
  for y in [top, bottom] { put(edit job, floor, left, y, :east, :wall(right - left)) }
  for x in [left, right] { put(edit job, floor, x, top, :south, :wall(bottom - top)) }
}
