expect ease(2, 4, 1) == 0.0 and ease(2, 4, 3) == 0.5 and ease(2, 4, 9) == 1.0
expect nearest_share(point(0, 0), point(10, 0), point(4, 7)) == 0.4
expect nearest_share(point(3, 3), point(3, 3), point(4, 7)) == 0.0
expect Bounds.around([point(1, 9), point(5, 2)]).longer_side() == 7.0

test "axes put back what they measured" {
  axes = Axes { origin: point(10, 20), turn: point(0, 1) }
  expect axes.place(point(3, 0)) == point(10, 23)
  expect axes.measure(point(10, 23)) == point(3, 0)
}

test "a curve goes through each of its keys" {
  keys = [point(0, 0), point(10, 5), point(20, -5)]
  curve = curve_through(keys, 4)
  expect curve.size == 9
  expect [curve[0], curve[4], curve[8]] == keys
}

test "a notch in a shape isn't inside it" {
  arrow = [point(0, 0), point(10, 5), point(0, 10), point(4, 5)]
  expect encloses(arrow, point(6, 5)) and not encloses(arrow, point(2, 5))
}

test "a line that goes round twice, either way, encloses what it did the first time" {
  square: List<Point> = [point(0, 0), point(10, 0), point(10, 10), point(0, 10)]
  twice = each(square + square, (square + square).reversed())
  expect encloses(twice, point(5, 5)) and not encloses(twice, point(-5, 5))
}

test "an area covers just what its edge encloses" (corners: List<(u8, u8)>, x: u8, y: u8) {
  // The target is never level with a corner, or on an edge.
  edge = corners.map(((across, down)) => point(F64(across % 32), F64(down % 32)))
  target = point(F64(x % 32) + 0.5003, F64(y % 32) + 0.37)
  expect Area(edge).covers(target) == encloses(edge, target)
}

test "an area holds what's inside it, but not its own edge" {
  square = [point(0, 0), point(10, 0), point(10, 10), point(0, 10)]
  area = Area(square)
  expect area.holds([point(5, 5), point(9.9, 0.1)]) and not area.holds([point(5, 5), point(11, 5)])
  expect not area.holds(square)
}
