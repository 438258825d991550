import ./pane { Thickness }

fn glass(width: Edge, height: Edge, thickness: Thickness) -> Pane {
  Pane { mark: "P1", opening: "1", width, height, thickness }
}

expect glass(1000, 1000, 10).grams() == 25_000
expect glass(2000, 500, 6.38).grams() == 15_950

test "a pane that's just over a limit takes another person" {
  limits = Limits {}
  expect limits.crew_for(glass(1000, 1000, 10), false) == :people(1)
  expect limits.crew_for(glass(1001, 1000, 10), false) == :people(2)
  expect limits.crew_for(glass(2000, 1000, 8), false) == :people(2)
  expect limits.crew_for(glass(2001, 1000, 8), false) == :people(3)
  expect limits.crew_for(glass(2000, 1000, 16), false) == :people(4)
  expect limits.crew_for(glass(2001, 1000, 16), false) == :lifting_gear
}

test "stairs lower the limits" {
  expect Limits {}.crew_for(glass(1000, 1000, 8), true) == :people(1)
  expect Limits {}.crew_for(glass(1000, 1000, 10), true) == :people(2)
}

test "a long pane takes two, however light it is" {
  expect Limits {}.crew_for(glass(200, 1500, 4), false) == :people(1)
  expect Limits {}.crew_for(glass(200, 1501, 4), false) == :people(2)
}
