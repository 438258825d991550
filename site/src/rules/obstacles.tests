import random
import ./buildings { random_jumble }
import ./parts { Door }
import ./school { sample_school }
import ./sketch { put, put_box }
import ./slow_obstacles { slow_obstacles_of }

fn summary(job: Job, floor: Int) -> List<Text> {
  obstacles_of(job).filter(it => it.floor == floor and it.part is not none).map(it => {
    "{it.rect.left},{it.rect.top} to {it.rect.right},{it.rect.bottom} under {it.headroom}"
  })
}

test "a door cuts its own wall, but not one that meets it or one upstairs" {
  var job = Job { floor_count: 2 }
  put(edit job, 0, 1000, 1000, :east, :wall(4000))
  put(edit job, 0, 2250, 1000, :south, :wall(1000))
  put(edit job, 1, 1000, 1000, :east, :wall(4000))
  put(edit job, 0, 2000, 1000, :north, :door(Door { number: "D1" }))
  expect summary(job, 0) == [
    "925,925 to 1550,1075 under 0",
    "2450,925 to 5075,1075 under 0",
    "2175,925 to 2325,2075 under 0",
    "1550,925 to 2450,1075 under 2050",
    "2450,925 to 2451,1075 under 0",
    "1549,925 to 1550,1075 under 0",
  ]
  expect summary(job, 1) == ["925,925 to 5075,1075 under 0"]
}

test "stairs are open at the foot below and at the head above" {
  var job = Job { floor_count: 2 }
  put(edit job, 0, 5000, 5000, :north, :stairs(Stairs { number: "S1", length: 4000 }))
  (head, foot) = ("4400,2850 to 5600,3000 under 0", "4400,7000 to 5600,7150 under 0")
  (east, west) = ("5600,3000 to 5750,7000 under 0", "4250,3000 to 4400,7000 under 0")
  soffit = "4400,3000 to 5600,7000 under 1920"
  expect summary(job, 0) == [soffit, head, east, west]
  expect summary(job, 1) == [soffit, foot, west, east]
}

fn drop_in_square_meters(job: Job) -> Int {
  on_sheet = obstacles_of(job).filter(it => it.part is none and it.rect.overlaps(job.sheet()))
  on_sheet.sum(it => it.rect.width() * it.rect.height()) / 1_000_000
}

test "upstairs, all that the walls don't enclose is a drop" {
  var job = Job { width_m: 10, depth_m: 8, floor_count: 2 }
  put_box(edit job, 1, 0, 1000, 4000, 4000)
  put(edit job, 1, 2000, 1000, :north, :door(Door { number: "D1" }))
  expect drop_in_square_meters(job) == 80 - 12
  job.parts.remove(1)
  expect drop_in_square_meters(job) == 80
}

// The two may divide a part up differently. So this rules the floor along every edge that either
// has, and compares each patch.
fn expect_same_as_model(job: Job) {
  (real, slow) = (obstacles_of(job), slow_obstacles_of(job))
  for kind in Set.of((real + slow).map(kind_of)) {
    found = real.filter(it => kind_of(it) == kind).map(it => it.rect)
    wanted = slow.filter(it => kind_of(it) == kind).map(it => it.rect)
    patches = patches_of(found + wanted)
    expect patches.filter(patch => found.any(it => it.overlaps(patch)))
      == patches.filter(patch => wanted.any(it => it.overlaps(patch)))
  }
}

fn kind_of(obstacle: Obstacle) -> (Int, Int, Int) {
  (obstacle.floor, obstacle.part else -1, obstacle.headroom)
}

fn patches_of(rects: [Rect]) -> List<Rect> {
  xs = Set.of(rects.flat_map(it => [it.left, it.right])).keys().sorted()
  ys = Set.of(rects.flat_map(it => [it.top, it.bottom])).keys().sorted()
  var patches = List<Rect>()
  for row in 1..ys.size {
    for column in 1..xs.size {
      patches.push(Rect {
        left: xs[column - 1],
        top: ys[row - 1],
        right: xs[column],
        bottom: ys[row],
      })
    }
  }

  patches
}

test "the sample's obstacles are the slow model's, to the millimeter" {
  expect_same_as_model(sample_school())
}

test "any drawing's obstacles are the slow model's, to the millimeter" (seed: u64) {
  set_time_limit(120s)
  var rng = random.new(seed)
  expect_same_as_model(random_jumble(edit rng))
}
