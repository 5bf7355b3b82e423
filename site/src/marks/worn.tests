import ../animal/routine { Frame, frame_count }
import ../geometry { point }
import ../testing/doodles { breeze, medium, thin, wear }

test "a line to or from any part stays on that bit of skin, and in one piece" (
  drawn_on: Frame,
  part: Part,
  along: u8,
  is_drawn_toward: Bool,
) {
  // It runs between the middle of the part and a place that's far above the horns.
  drawn = Pose.on(drawn_on)
  aim = drawn.hide(part).at(1.0 + (drawn.hide(part).length() - 2.0) * F64(along) / 255.0, 0.5)
  path = if is_drawn_toward { [point(aim.x, -700), aim] } else { [aim, point(aim.x, -700)] }
  stroke = thin(path)
  (root, next) = if is_drawn_toward { (stroke.dots.size - 1, stroke.dots.size - 2) } else { (0, 1) }
  var worn = wear(stroke, frame: drawn_on)
  expect worn.kind() == :dangle

  at = stroke.dots[root].point()
  skin = Pin(drawn.part_at(at, reach: stroke.reach()) else panic("it missed"), at, drawn)
  for step in 1..=30 {
    pose = Pose.on((drawn_on + step) % frame_count)
    worn.ride(1.0 / 30.0, pose, breeze)
    points = worn.points(pose)
    expect points[root] == skin.at(pose)
    expect distance(points[root], points[next]) < stroke.tip.width * 2.0
  }
}

test "a wing on any part keeps all that's in the air, whatever it crosses and either way round" (
  frame: Frame,
  part: Part,
  crossed: Part,
  along: u8,
) {
  // It goes from a part across another, and comes back by way of a place that's far above the
  // horns.
  pose = Pose.on(frame)
  (root, over) = (pose.hide(part), pose.hide(crossed))
  from = root.at(root.length() * (0.3 + F64(along) / 850.0), 0.5)
  to = root.at(root.length() * 0.9, 0.5)
  path: List<Point> = [from, over.at(over.length() / 2.0, 0.5), point(to.x, -1500), to]
  stroke = thin(each(path, path.reversed()))
  touches = measure(stroke, pose).touches
  if stroke.is_loop() or touches.first() != touches.last() { return }
  :skin(paint) = wear(stroke, frame: frame).hold else panic("it isn't paint")
  for i, touch in touches {
    expect paint.pins[i].part == if touch is none { touches[0] } else { touch }
  }
}

test "a line that's mostly on the hide still leaves a slip with the part that it touched last" {
  path = [
    point(300, 300), point(560, 300), point(590, 160), point(560, 130), point(500, 230),
    point(300, 330),
  ]
  stroke = medium(path)
  touches = measure(stroke, Pose.on(0)).touches
  :skin(paint) = wear(stroke).hold else panic("it isn't paint")
  past_horn = (touches.find_last_where(touch => touch == :left_horn) else panic("it missed")) + 1
  expect touches[past_horn] is none and paint.pins[past_horn].part == :left_horn
}
