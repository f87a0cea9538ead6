import ../rules/samples { sample }

test "a cave fills a narrow canvas, and is centered on a wide one" {
  expect fit(sample, 100.0, 1000.0).to_pixels(Point(10.0, 0.0)).x == 100.0
  wide = fit(sample, 1000.0, 231.0)
  expect wide.to_pixels(Point(5.0, 0.0)).distance_to(Point(500.0, 65.0)) < 0.001
}
