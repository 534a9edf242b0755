test "the area is applied to the nearest paisa, up to the largest there is" {
  expect for_area(50, 0.0001) == 0.01
  expect for_area(49.99, 0.0001) == 0
  expect for_area(100_000_000, 100_000_000) == 10_000_000_000_000_000
}
