import ./deliveries
import ./school { sample_school }

expect read_job(json.encode(sample_school())) == sample_school()
expect read_job(`{"name": "some-package"}`) is none

test "a job that has been damaged is refused" {
  (good, bad) = each(
    (`"floor_count":2`, `"floor_count":1`),
    (`"width_m":36`, `"width_m":30`),
    (`"x":3000`, `"x":3001`),
    (`"id":1,`, `"id":2,`),
    (`"letter":"B"`, `"letter":"a"`),
    (`"P02"`, `"p01"`),
  )

  expect read_job(json.encode(sample_school()).replace(good, bad)) is none
}

test "a job that was saved before there were deliveries has one, with no note" {
  saved = json.encode(sample_school())
    .replace(`"deliveries":[{"id":0,"start":0,"due":"","is_sent":false}],`, "")
    .replace(`,"delivery":0`, "")
  expect not saved.contains("deliver") and read_job(saved) == sample_school()
}

test "a job that was saved before there were ticks has none" {
  var job = sample_school()
  deliveries.start_at(edit job, 9)
  saved = json.encode(job).replace(`,"is_sent":false`, "")
  expect not saved.contains("sent") and read_job(saved) == job
  expect job.deliveries.all(it => not it.is_sent)
}

test "deliveries that don't share out the panes and the racks are refused" {
  var job = sample_school()
  for turn in [9, 18] { deliveries.start_at(edit job, turn) }
  expect read_job(json.encode(job)) == job
  (good, bad) = each(
    (`"start":0`, `"start":1`),
    (`"start":9`, `"start":18`),
    (`"start":9`, `"start":-1`),
    (`"start":18`, `"start":22`),
    (`"id":2,"start"`, `"id":1,"start"`),
    (`"delivery":2`, `"delivery":3`),
    (`"delivery":2`, `"delivery":1`),
    (`"deliveries":[`, `"deliveries":[],"others":[`),
  )

  expect read_job(json.encode(job).replace(good, bad)) is none
}
