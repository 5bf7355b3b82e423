import ../testing/doodles { thin }

test "a quick line and a slow one have the same dots" {
  quick = thin([point(0, 0), point(13, 0)])
  expect quick.points() == [point(0, 0), point(4, 0), point(8, 0), point(12, 0)]
  expect thin(List.filled_by(14, x => point(F64(x), 0))) == quick
}

test "a loop has to come back to its start, and go somewhere first" {
  expect thin([point(0, 0), point(40, 0), point(20, 30), point(2, 3)]).is_loop()
  expect not thin([point(0, 0), point(40, 0), point(20, 30)]).is_loop()
  expect not thin([point(0, 0), point(9, 0)]).is_loop()
}

test "strokes are drawn one after another" {
  line = thin([point(0, 0), point(12, 0)])
  expect partly_drawn([line, line], 0).is_empty()
  expect partly_drawn([line, line], 0.75).map(stroke => stroke.dots.size) == [4, 2]
}

// The rule in README.md's words: what's left, once up to 40 units are off each end, has to meet
// itself.
fn is_closed_by_model(points: [Point]) -> Bool {
  for off_start in 0..=40 by 4 {
    for off_end in 0..=40 by 4 {
      length = (points.size - 1) * 4 - off_start - off_end
      if length < 0 { continue }
      gap = distance(points[off_start / 4], points[points.size - 1 - off_end / 4])
      if gap < 18.0 and F64(length) > gap * 4.0 + 20.0 { return true }
    }
  }

  false
}

test "a line is closed just if it meets itself with up to 40 units left off each end" (
  corners: List<(u8, u8)>,
) {
  line = thin([point(30, 30)] + corners.map(((x, y)) => point(F64(x % 80), F64(y % 80))))
  expect line.is_loop() == is_closed_by_model(line.points())
}

test "a balloon that's drawn in one line is closed if its string is 56 units long, but not 60" {
  balloon: List<Point> = [point(0, 0), point(24, -32), point(0, -64), point(-24, -32), point(0, 0)]
  (string, is_closed) = each((56.0, true), (60.0, false))
  path = [point(0, string)] + balloon
  expect thin(each(path, path.reversed())).is_loop() == is_closed
}
