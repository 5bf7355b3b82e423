fn red(path: [Point]) -> Stroke { Stroke.through(:red, :thin, path) }

test "a quick line and a slow one have the same dots" {
  quick = red([point(0, 0), point(13, 0)])
  expect quick.points() == [point(0, 0), point(4, 0), point(8, 0), point(12, 0)]
  expect red(List.filled_by(14, x => point(F64(x), 0))) == quick
}

test "a loop has to come back to its start, and go somewhere first" {
  expect red([point(0, 0), point(40, 0), point(20, 30), point(2, 3)]).is_loop()
  expect not red([point(0, 0), point(40, 0), point(20, 30)]).is_loop()
  expect not red([point(0, 0), point(9, 0)]).is_loop()
}

test "strokes are drawn one after another" {
  line = red([point(0, 0), point(12, 0)])
  expect partly_drawn([line, line], 0).is_empty()
  expect partly_drawn([line, line], 0.75).map(stroke => stroke.dots.size) == [4, 2]
}
