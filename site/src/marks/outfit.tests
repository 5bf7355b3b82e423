import ../geometry { distance, point }
import ../testing/doodles { ball, draw, in_order, settle_on, string, thin }
import ./inking { inks }

test "taking back a trimming leaves its string hanging where it was" {
  var outfit = Outfit()
  _ = draw(edit outfit, string)
  bare = outfit.marks()
  _ = draw(edit outfit, ball)
  _ = settle_on(edit outfit, 0)
  outfit.change_into(bare)
  shown = inks(outfit.worn[0], Pose.on(0))
  expect shown.size == 1 and distance(shown[0].points[20], point(890, 220)) < 1.0
}

// The claims of `Outfit.add` are about the new stroke, and say nothing of the earlier ones.
test "a new stroke never loses or moves an earlier one, whatever it joins or picks up" (
  frame: Frame,
  lines: List<(u8, u8, u8, u8)>,
) {
  var outfit = Outfit(), drawn = List<Point>()
  pose = Pose.on(frame)

  // They're crowded round the back and the left horn, where there can be marks of every kind.
  corner = pose.hide(:body).at(22, 0) - point(60, 110)
  for (x, y, across, down) in lines[..min(lines.size, 8)] {
    from = corner + point(F64(x), F64(y)) / 2.0
    stroke = thin([from, from + point(F64(across), F64(down)) / 3.0])
    _ = outfit.add(frame, stroke)
    drawn.extend(stroke.points())
  }

  shown = outfit.worn.flat_map(worn => inks(worn, pose).flat_map(ink => ink.points))
  expect in_order(shown) == in_order(drawn)
}

test "each stroke keeps its turn, whatever it joins or is picked up by" {
  var outfit = Outfit()
  paths: List<List<Point>> = [ball, [point(400, 300)], string, [point(990, 140)]]
  for path in paths { _ = draw(edit outfit, path) }

  expect outfit.marks()
      .map(mark => [mark.stroke.turn] + mark.trimmings.map(added => added.stroke.turn))
    == [[2], [3, 1, 4]]

  _ = outfit.add_whole(0, [thin([point(260, 85)]), thin([point(360, 85)])])
  whole = outfit.worn[2].mark
  expect whole.stroke.turn == 5 and whole.trimmings[0].stroke.turn == 5
}
