import ../animal/routine { Frame }
import ../geometry { point }
import ../testing/doodles { breeze, thin, wear }
import ./shapes { ring }

test "any scribble can be worn, and all of it is drawn" (
  frame: Frame,
  later: Frame,
  start: (u8, u8),
  turns: List<(u8, u8)>,
) {
  corners = [start] + turns[..min(turns.size, 5)]
  var worn = wear(
    thin(corners.map(((x, y)) => point(150.0 + F64(x) * 3.0, 60.0 + F64(y) * 2.0))),
    frame: frame,
  )
  for i, at in worn.points(Pose.on(frame)) {
    expect (at - worn.mark.stroke.dots[i].point()).length() < 0.001
  }

  worn.ride(0.1, Pose.on(later), breeze)
  shown = inks(worn, Pose.on(later)).flat_map(ink => ink.points)
  again = front_inks(worn, Pose.on(later)).sum(ink => ink.points.size)
  expect shown.size == worn.mark.stroke.dots.size + again and shown.all(at => at.is_finite())
}

test "a round bird is filled in, but a nose ring and a painted circle aren't" {
  centers = [point(380, 178), point(728, 400), point(420, 300)]
  expect centers.map(at => inks(wear(thin(ring(at, 30))), Pose.on(0))[0].fill is not none)
    == [true, false, false]
}

test "a loop whose ends cross is filled in, but not between its ends, and all its ink is kept" {
  worn =
    wear(thin([point(230, 150), point(300, 80), point(260, 40), point(220, 80), point(290, 150)]))
  ink = inks(worn, Pose.on(0))[0]
  expect ink.is_filled_at(point(260, 80)) and not ink.is_filled_at(point(260, 142))
  expect ink.points == worn.mark.stroke.points()
}
