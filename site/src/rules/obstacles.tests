import ./parts { Door }
import ./sketch { put, put_box }

fn summary(job: Job, floor: Int) -> List<Text> {
  obstacles_of(job).filter(it => it.floor == floor and it.part is not none).map(it => {
    "{it.rect.left},{it.rect.top} to {it.rect.right},{it.rect.bottom} under {it.headroom}"
  })
}

test "a door cuts its own wall, but not one that meets it or one upstairs" {
  var job = Job { floor_count: 2 }
  put(edit job, 0, 1000, 1000, :east, :wall(4000))
  put(edit job, 0, 2250, 1000, :south, :wall(1000))
  put(edit job, 1, 1000, 1000, :east, :wall(4000))
  put(edit job, 0, 2000, 1000, :north, :door(Door { number: "D1" }))
  expect summary(job, 0) == [
    "925,925 to 1550,1075 under 0",
    "2450,925 to 5075,1075 under 0",
    "2175,925 to 2325,2075 under 0",
    "1550,925 to 2450,1075 under 2050",
  ]
  expect summary(job, 1) == ["925,925 to 5075,1075 under 0"]
}

test "stairs are open at the foot below and at the head above" {
  var job = Job { floor_count: 2 }
  put(edit job, 0, 5000, 5000, :north, :stairs(Stairs { number: "S1", length: 4000 }))
  (head, foot) = ("4400,2850 to 5600,3000 under 0", "4400,7000 to 5600,7150 under 0")
  (east, west) = ("5600,3000 to 5750,7000 under 0", "4250,3000 to 4400,7000 under 0")
  soffit = "4400,3000 to 5600,7000 under 1920"
  expect summary(job, 0) == [soffit, head, east, west]
  expect summary(job, 1) == [soffit, foot, west, east]
}

fn drop_in_square_meters(job: Job) -> Int {
  obstacles_of(job).filter(it => it.part is none).sum(it => it.rect.width() * it.rect.height())
    / 1_000_000
}

test "upstairs, all that the walls don't enclose is a drop" {
  var job = Job { width_m: 10, depth_m: 8, floor_count: 2 }
  put_box(edit job, 1, 0, 1000, 4000, 4000)
  put(edit job, 1, 2000, 1000, :north, :door(Door { number: "D1" }))
  expect drop_in_square_meters(job) == 80 - 12
  job.parts.remove(1)
  expect drop_in_square_meters(job) == 80
}
