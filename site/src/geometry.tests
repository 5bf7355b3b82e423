expect ease(2, 4, 1) == 0.0 and ease(2, 4, 3) == 0.5 and ease(2, 4, 9) == 1.0
expect nearest_share(point(0, 0), point(10, 0), point(4, 7)) == 0.4
expect nearest_share(point(3, 3), point(3, 3), point(4, 7)) == 0.0
expect Bounds.around([point(1, 9), point(5, 2)]).longer_side() == 7.0

test "axes put back what they measured" {
  axes = Axes { origin: point(10, 20), turn: point(0, 1) }
  expect axes.place(point(3, 0)) == point(10, 23)
  expect axes.measure(point(10, 23)) == point(3, 0)
}

test "a curve goes through each of its keys" {
  keys = [point(0, 0), point(10, 5), point(20, -5)]
  curve = curve_through(keys, 4)
  expect curve.size == 9
  expect [curve[0], curve[4], curve[8]] == keys
}

test "a notch in a shape isn't inside it" {
  arrow = [point(0, 0), point(10, 5), point(0, 10), point(4, 5)]
  expect encloses(arrow, point(6, 5)) and not encloses(arrow, point(2, 5))
}

test "a line that goes round twice, either way, encloses what it did the first time" {
  square: List<Point> = [point(0, 0), point(10, 0), point(10, 10), point(0, 10)]
  twice = each(square + square, (square + square).reversed())
  expect encloses(twice, point(5, 5)) and not encloses(twice, point(-5, 5))
}
