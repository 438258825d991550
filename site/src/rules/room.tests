test "the gap to a corner is measured square to the glass" {
  corner = Rect { left: 0, top: 500, right: 0, bottom: 900 }
  expect gap(Point { x: -300, y: -400 }, Point { x: 600, y: 800 }, corner).is_near(300.0, 0.001)
}
