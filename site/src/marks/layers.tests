import ../animal/routine { Frame }
import ../geometry { point }
import ../testing/doodles { breeze, shown_alone, thin, wear }
import ./contact { measure }
import ./shapes { ring }
import ./stroke { Crayon }

// The order of the inks, the body and the front legs.
fn order(worn: Worn) -> List<Text> {
  names: List<Text> = back_to_front([worn], Pose.on(0))
    .map(piece => if piece is :hide(part) { "{part.label}" } else { "ink" })
  names.filter(name => name is "ink" | "body" or name.ends_with("front leg"))
}

test "one line from a far leg, over the body and down a near leg, is drawn in three layers" {
  worn = wear(thin([
    point(612, 460), point(612, 360), point(640, 300), point(560, 300), point(555, 420),
  ]))
  expect order(worn) == ["far front leg", "ink", "body", "ink", "front leg", "ink"]
}

test "scenery is behind the buffalo, and a dangle from its belly is in front" {
  expect order(wear(thin([point(300, 60)]))) == ["ink", "far front leg", "body", "front leg"]
  expect order(wear(thin([point(420, 410), point(420, 490)])))
    == ["far front leg", "body", "front leg", "ink"]
}

test "a dangle on a far leg, and a cord between both, stay behind the near legs" {
  (far, far_hind) = (point(612, 480), point(250, 480))
  for path in [[far, point(720, 480)], [far, far_hind]] {
    expect order(wear(thin(path))) == ["far front leg", "ink", "body", "front leg"]
  }
}

test "a cord from a far leg to a near one starts behind the near legs, and ends in front" {
  (far, near) = (point(612, 480), point(535, 480))
  for path in [[far, near], [near, far]] {
    expect order(wear(thin(path))) == ["far front leg", "ink", "body", "front leg", "ink"]
  }
}

test "a bird is in front of the buffalo" {
  expect order(wear(thin(ring(point(380, 178), 30))))
    == ["far front leg", "body", "front leg", "ink"]
}

// The nearest layer on which a crayon is drawn at a point.
fn layer_of(crayon: Crayon, at: Point, drawn: [Ink]) -> Layer? {
  drawn.last_where(ink => ink.crayon == crayon and ink.points.has(at))?.layer
}

// Follows a cord from its end on a far leg, and counts the dots until it's over another part.
fn dots_behind(touches: [Part?], leg: Part) -> Int {
  var count = 0
  while touches[count] is none or touches[count] == leg { count += 1 }
  count
}

test "a cord from a far leg is in front from where it first crosses another part, with its beads" (
  frame: Frame,
  later: Frame,
  part: Part,
  spots: (u8, u8, u8),
) {
  pose = Pose.on(frame)
  (leg, other) = (pose.hide(each(Part.far_front_leg, Part.far_hind_leg)), pose.hide(part))
  from = leg.at(10.0 + F64(spots.0 % 10), 0.5)
  to = other.at(other.length() * F64(spots.1 % 10 + 1) / 11.0, 0.5)
  path = [from, from.mix(to, 0.5) + point(F64(spots.2 % 100), 0), to]
  var worn = wear(thin(each(path[..], path.reversed())), frame: frame)
  :cord(cord) = copy worn.hold else return
  (start, end) = (cord.start.pin.part, cord.end?.pin.part else panic("a cord has two ends"))

  touches = measure(worn.mark.stroke, pose).touches
  count = touches.size
  bead = Int(spots.2) % count
  worn.trim([thin([worn.points(pose)[bead]], crayon: :blue)], pose)
  now = Pose.on(later)
  worn.ride(0.1, now, breeze)
  (drawn, points) = (shown_alone(worn, now), worn.points(now))
  for i, at in points {
    expected: Layer = match (start.is_far_leg(), end.is_far_leg()) {
      (true, true) => :on(start)
      (true, false) if i < dots_behind(touches, start) => :on(start)
      (false, true) if count - 1 - i < dots_behind(touches.reversed(), end) => :on(end)
      else => :foreground
    }

    expect layer_of(:red, at, drawn) == expected
    if i == worn.mark.trimmings[0].dot {
      expect drawn.filter(ink => ink.crayon == :blue).map(ink => ink.layer) == [expected]
    }

    // However far it's stretched, the line is unbroken.
    expect i == 0 or drawn.any(ink => ink.points.has(at) and ink.points.has(points[i - 1]))
  }
}
