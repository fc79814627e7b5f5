test "the curve never reaches 1, never turns back, and leaves ordinary sound as it is" {
  points = curve()
  expect points.all(level => level.abs() < 0.99) and points == points.sorted_by(level => level)

  // The points are a hundredth apart, with silence in the middle.
  for hundredths in -90..=90 {
    expect points[200 + hundredths].is_near(F64(hundredths) / 100.0, 0.000001)
  }
}
