import ../animal/routine { Frame }
import ../geometry { point }
import ./mark { Mark }
import ./rope { Air }
import ./shapes { ring }

fn wear(path: [Point], frame: Frame = 0) -> Worn {
  Worn(Mark { frame, stroke: Stroke.through(:red, :thin, path) })
}

// The order of the inks, the body and the front legs.
fn order(worn: Worn) -> List<Text> {
  names: List<Text> = back_to_front([worn], Pose.on(0))
    .map(piece => if piece is :hide(part) { "{part.label}" } else { "ink" })
  names.filter(name => name is "ink" | "body" or name.ends_with("front leg"))
}

test "one line from a far leg, over the body and down a near leg, is drawn in three layers" {
  worn = wear([point(612, 460), point(612, 360), point(640, 300), point(560, 300), point(555, 420)])
  expect order(worn) == ["far front leg", "ink", "body", "ink", "front leg", "ink"]
}

test "scenery is behind the buffalo, and a dangle from its belly is in front" {
  expect order(wear([point(300, 60)])) == ["ink", "far front leg", "body", "front leg"]
  expect order(wear([point(420, 410), point(420, 490)]))
    == ["far front leg", "body", "front leg", "ink"]
}

test "what's tied to a far leg stays behind the near legs" {
  (far, near) = (point(612, 480), point(535, 480))
  for path in [[far, point(720, 480)], [far, near], [near, far]] {
    expect order(wear(path)) == ["far front leg", "ink", "body", "front leg"]
  }
}

test "a bird is in front of the buffalo" {
  expect order(wear(ring(point(380, 178), 30))) == ["far front leg", "body", "front leg", "ink"]
}

test "any scribble can be worn, and all of it is drawn" (
  frame: Frame,
  later: Frame,
  start: (u8, u8),
  turns: List<(u8, u8)>,
) {
  corners = [start] + turns[..min(turns.size, 5)]
  var worn =
    wear(corners.map(((x, y)) => point(150.0 + F64(x) * 3.0, 60.0 + F64(y) * 2.0)), frame: frame)
  for i, at in worn.points(Pose.on(frame)) {
    expect (at - worn.mark.stroke.dots[i].point()).length() < 0.001
  }

  worn.ride(0.1, Pose.on(later), Air { wind: -200, drag: 1 })
  shown = inks(worn, Pose.on(later)).flat_map(ink => ink.points)
  expect shown.size == worn.mark.stroke.dots.size and shown.all(at => at.is_finite())
}

test "a round bird is filled in, but a nose ring and a painted circle aren't" {
  centers = [point(380, 178), point(728, 400), point(420, 300)]
  expect centers.map(at => not inks(wear(ring(at, 30)), Pose.on(0))[0].fill.is_empty())
    == [true, false, false]
}

test "a loop whose ends cross is filled in, but not between its ends, and all its ink is kept" {
  worn = wear([point(230, 150), point(300, 80), point(260, 40), point(220, 80), point(290, 150)])
  ink = inks(worn, Pose.on(0))[0]
  expect encloses(ink.fill, point(260, 80)) and not encloses(ink.fill, point(260, 142))
  expect ink.points == worn.mark.stroke.points()
}
