import json
import ../animal/routine { Frame, frame_count }
import ../geometry { point }
import ../testing/doodles { breeze, medium, thin, wear }

// A first stroke, where a dot was added to it on frame 0, and what the page saved for that dot
// before shapes could sit. Each row says what kind the mark was then.
const old_saves: List<(List<Point>, Point, (Int, Int, Int))> = [
  // A dangle that's now paint, and one that's now a bird.
  (
    [point(400, 230), point(300, 60), point(470, 110), point(440, 230), point(400, 230)],
    point(300, 48),
    (49, 143, 61),
  ),
  (
    [point(475, 130), point(510, 188), point(440, 188), point(475, 130)],
    point(475, 116),
    (0, -8, 140),
  ),
  // Scenery that's now paint.
  (
    [point(728, 100), point(766, 182), point(690, 182), point(728, 100)],
    point(728, 86),
    (0, 0, -140),
  ),
  // Paint whose top rode with a horn, and now rides with the back.
  (
    [point(440, 240), point(580, 215), point(580, 160), point(530, 160), point(440, 240)],
    point(535, 148),
    (59, -141, -129),
  ),
  // Paint, a dangle, a bird and scenery that haven't changed.
  ([point(712, 198), point(728, 120), point(744, 198)], point(728, 112), (19, 20, -800)),
  ([point(890, 140), point(890, 220)], point(890, 234), (20, 140, 0)),
  (
    [point(380, 205), point(360, 160), point(400, 160), point(380, 205)],
    point(380, 148),
    (17, -6, -127),
  ),
  ([point(200, 80), point(260, 80)], point(230, 68), (7, 20, -120)),
]

fn open_saved(text: Str) -> Worn { Worn(brought_up_to_date(json.decode<Mark>(text))) }

test "whatever was joined to a saved mark opens where it was drawn, and does so again" {
  (path, drawn_at, (dot, x, y)) = each(old_saves)
  first = json.encode(medium(path))
  joined = `{"crayon":"blue","tip":"medium","dots":[{"x":` + "{x}" + `,"y":` + "{y}" + `}]}`
  var saved = `{"frame":0,"stroke":`
    + first
    + `,"trimmings":[{"dot":`
    + "{dot}"
    + `,"stroke":`
    + joined
    + `}]}`
  for _ in 0..2 {
    worn = open_saved(saved)
    expect distance(worn.place(worn.mark.trimmings[0], Pose.on(0)).end(), drawn_at) < 0.2
    saved = json.encode(worn.mark)
  }
}

test "a line to or from any part stays on that bit of skin, and in one piece" (
  drawn_on: Frame,
  part: Part,
  along: u8,
  is_drawn_toward: Bool,
) {
  // It runs between the middle of the part and a place that's far above the horns.
  drawn = Pose.on(drawn_on)
  aim = drawn.hide(part).at(1.0 + (drawn.hide(part).length() - 2.0) * F64(along) / 255.0, 0.5)
  path = if is_drawn_toward { [point(aim.x, -700), aim] } else { [aim, point(aim.x, -700)] }
  stroke = thin(path)
  (root, next) = if is_drawn_toward { (stroke.dots.size - 1, stroke.dots.size - 2) } else { (0, 1) }
  var worn = wear(stroke, frame: drawn_on)
  expect worn.kind() == :dangle

  at = stroke.dots[root].point()
  skin = Pin(drawn.part_at(at, reach: stroke.reach()) else panic("it missed"), at, drawn)
  for step in 1..=30 {
    pose = Pose.on((drawn_on + step) % frame_count)
    worn.ride(1.0 / 30.0, pose, breeze)
    points = worn.points(pose)
    expect points[root] == skin.at(pose)
    expect distance(points[root], points[next]) < stroke.tip.width * 2.0
  }
}

test "a wing on any part keeps all that's in the air, whatever it crosses and either way round" (
  frame: Frame,
  part: Part,
  crossed: Part,
  along: u8,
) {
  // It goes from a part across another, and comes back by way of a place that's far above the
  // horns.
  pose = Pose.on(frame)
  (root, over) = (pose.hide(part), pose.hide(crossed))
  from = root.at(root.length() * (0.3 + F64(along) / 850.0), 0.5)
  to = root.at(root.length() * 0.9, 0.5)
  path: List<Point> = [from, over.at(over.length() / 2.0, 0.5), point(to.x, -1500), to]
  stroke = thin(each(path, path.reversed()))
  touches = measure(stroke, pose).touches
  if stroke.is_loop() or touches.first() != touches.last() { return }
  :skin(paint) = wear(stroke, frame: frame).hold else panic("it isn't paint")
  for i, touch in touches {
    expect paint.pins[i].part == if touch is none { touches[0] } else { touch }
  }
}

test "a line that's mostly on the hide still leaves a slip with the part that it touched last" {
  path = [
    point(300, 300), point(560, 300), point(590, 160), point(560, 130), point(500, 230),
    point(300, 330),
  ]
  stroke = medium(path)
  touches = measure(stroke, Pose.on(0)).touches
  :skin(paint) = wear(stroke).hold else panic("it isn't paint")
  past_horn = (touches.find_last_where(touch => touch == :left_horn) else panic("it missed")) + 1
  expect touches[past_horn] is none and paint.pins[past_horn].part == :left_horn
}
