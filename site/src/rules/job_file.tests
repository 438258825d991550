import ./school { sample_school }

expect read_job(json.encode(sample_school())) == sample_school()
expect read_job(`{"name": "some-package"}`) is none

test "a job that has been damaged is refused" {
  (good, bad) = each(
    (`"floor_count":2`, `"floor_count":1`),
    (`"width_m":36`, `"width_m":30`),
    (`"x":3000`, `"x":3001`),
    (`"id":1,`, `"id":2,`),
    (`"letter":"B"`, `"letter":"a"`),
    (`"P02"`, `"p01"`),
  )

  expect read_job(json.encode(sample_school()).replace(good, bad)) is none
}
