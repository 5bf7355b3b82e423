import ../animal/head
import ../geometry { distance, point }
import ../testing/doodles { ball, breeze, draw, in_order, reloaded, settle_on, string, thin }
import ./shapes { ring }

test "a string picks up a ball that was drawn first, with the dot inside it" {
  var outfit = Outfit()
  expect draw(edit outfit, ball) == :made(:scenery)
  expect draw(edit outfit, [point(990, 140)]) == :joined(:scenery)
  expect draw(edit outfit, string) == :made(:dangle)
  expect outfit.worn.size == 1
  expect distance(settle_on(edit outfit, 0)[2], point(890, 240)) < 2.0
}

test "a string leaves a large picture where it is" {
  var outfit = Outfit()
  _ = draw(edit outfit, [point(970, 20), point(970, 400)])
  _ = draw(edit outfit, string)
  expect outfit.count(:scenery) == 1 and outfit.count(:dangle) == 1
}

test "a string leaves a large picture where it is, even if that began with a little stroke" {
  var outfit = Outfit()
  expect draw(edit outfit, [point(975, 140), point(990, 140)]) == :made(:scenery)
  expect draw(edit outfit, [point(990, 140), point(990, 560), point(700, 560)]) == :joined(:scenery)
  expect draw(edit outfit, string) == :made(:dangle)
  expect outfit.count(:scenery) == 1
}

test "a picture is picked up just if all of it is small, however many strokes it's in" (
  steps: List<(u8, u8)>,
) {
  // Each stroke begins where the one before it ended, and they all keep to the right of the horn.
  var outfit = Outfit(), drawn = List<Point>(), from = point(975, 140)
  for (x, y) in [(u8(64), u8(128))] + steps[..min(steps.size, 6)] {
    stroke = thin([from, from + point(F64(x) / 4.0, F64(y) - 128.0)])
    _ = outfit.add(0, stroke)
    drawn.extend(stroke.points())
    from = stroke.end()
  }

  expect outfit.worn.size == 1 and draw(edit outfit, string) == :made(:dangle)
  expect (outfit.count(:scenery) == 0) == (Bounds.around(drawn).longer_side() <= 200.0)
}

test "a pompom goes with its hat" {
  var outfit = Outfit()
  expect draw(edit outfit, [point(712, 198), point(728, 120), point(744, 198)]) == :made(:skin)
  expect draw(edit outfit, [point(728, 114)]) == :joined(:skin)
  expect distance(settle_on(edit outfit, 0)[1], point(728, 114)) < 0.2
  expect settle_on(edit outfit, 540)[1].y > 220.0
}

test "taking back a trimming leaves its string hanging where it was" {
  var outfit = Outfit()
  _ = draw(edit outfit, string)
  bare = outfit.marks()
  _ = draw(edit outfit, ball)
  _ = settle_on(edit outfit, 0)
  outfit.change_into(bare)
  shown = inks(outfit.worn[0], Pose.on(0))
  expect shown.size == 1 and distance(shown[0].points[20], point(890, 220)) < 1.0
}

test "a stroke that joins paint is exactly where it was drawn on its own frame, after a reload too" (
  hat_frame: Frame,
  plume_frame: Frame,
  later: Frame,
  lean: u8,
) {
  var outfit = Outfit()
  face = head.axes(Pose.on(hat_frame).stance)
  hat = [point(-16, -70), point(0, -150), point(16, -70)].map(at => face.place(at))
  expect outfit.add(hat_frame, thin(hat)) == :made(:skin)

  pose = Pose.on(plume_frame)
  peak = outfit.worn[0].points(pose)[20]
  plume = thin([peak, peak + point(F64(lean) / 8.0 - 16.0, -90)], crayon: :blue)
  expect outfit.add(plume_frame, plume) == :joined(:skin)
  outfit.ride(0.1, Pose.on(later), breeze)

  for worn in [outfit.worn[0], reloaded(outfit).worn[0]] {
    expect inks(worn, pose).last()?.points == plume.points()
  }
}

// A hat with no base, and a pompom that touches its peak.
fn hat_and_pompom(frame: Frame) -> (Stroke, Stroke) {
  face = head.axes(Pose.on(frame).stance)
  (
    thin([point(-16, -70), point(0, -150), point(16, -70)].map(at => face.place(at))),
    thin(ring(face.place(point(0, -162)), 12)),
  )
}

test "a pompom is just where it was drawn, whether it came first, second or with its hat" (
  frame: Frame,
) {
  (hat, pompom) = hat_and_pompom(frame)
  var outfit = Outfit()
  if each(true, false) {
    _ = outfit.add_whole(frame, [hat, pompom])
  } else {
    for stroke in each([hat, pompom], [pompom, hat]) { _ = outfit.add(frame, stroke) }
  }

  expect outfit.worn.size == 1
  expect inks(outfit.worn[0], Pose.on(frame)).map(ink => ink.points)
    == [hat.points(), pompom.points()]
}

test "a pompom turns with the head" (drawn_on: Frame, seen_on: Frame) {
  (hat, pompom) = hat_and_pompom(drawn_on)
  var outfit = Outfit()
  _ = outfit.add_whole(drawn_on, [hat, pompom])
  (before, after) = (head.axes(Pose.on(drawn_on).stance), head.axes(Pose.on(seen_on).stance))
  shown = inks(outfit.worn[0], Pose.on(seen_on))[1].points
  for i, at in pompom.points() {
    expect distance(shown[i], after.place(before.measure(at))) < 0.4
  }
}

test "a bead that's joined to the middle of a cord sags with it" {
  var outfit = Outfit()
  expect draw(edit outfit, [point(570, 100), point(886, 100)]) == :made(:cord)
  expect draw(edit outfit, [point(728, 100)]) == :joined(:cord)
  expect distance(settle_on(edit outfit, 0)[1], point(728, 156)) < 4.0
}

// The claims of `Outfit.add` are about the new stroke, and say nothing of the earlier ones.
test "a new stroke never loses or moves an earlier one, whatever it joins or picks up" (
  frame: Frame,
  lines: List<(u8, u8, u8, u8)>,
) {
  var outfit = Outfit(), drawn = List<Point>()
  pose = Pose.on(frame)

  // They're crowded round the back and the left horn, where there can be marks of every kind.
  corner = pose.hide(:body).at(22, 0) - point(60, 110)
  for (x, y, across, down) in lines[..min(lines.size, 8)] {
    from = corner + point(F64(x), F64(y)) / 2.0
    stroke = thin([from, from + point(F64(across), F64(down)) / 3.0])
    _ = outfit.add(frame, stroke)
    drawn.extend(stroke.points())
  }

  shown = outfit.worn.flat_map(worn => inks(worn, pose).flat_map(ink => ink.points))
  expect in_order(shown) == in_order(drawn)
}

test "each stroke keeps its turn, whatever it joins or is picked up by" {
  var outfit = Outfit()
  paths: List<List<Point>> = [ball, [point(400, 300)], string, [point(990, 140)]]
  for path in paths { _ = outfit.add(0, outfit.in_turn(thin(path))) }

  expect outfit.marks()
      .map(mark => [mark.stroke.turn] + mark.trimmings.map(added => added.stroke.turn))
    == [[2], [3, 1, 4]]
  expect outfit.in_turn(thin(string)).turn == 5
}

// How a ring comes to be filled in, and where its middle is.
table Role       | x: F64 | y: F64 {
  in_sky         | 260.0  | 85.0
  on_back        | 400.0  | 160.0
  on_string      | 1020.0 | 140.0
  on_scenery     | 260.0  | 85.0
  example        | 260.0  | 85.0
  example_string | 1020.0 | 140.0
}

test "a shape that's filled in takes in just the scenery that's wholly inside it, where it is" (
  dashes: List<(u8, u8, u8)>,
  turn: u8,
) {
  role = each(Role.all)
  center = point(role.x, role.y)

  // Each dash is a piece of scenery, which is either well inside the ring or clear of it.
  var marks = List<Mark>(), strokes = List<Stroke>(), clear = List<Mark>()
  for (x, y, length) in dashes {
    from = center + point(F64(x % 111) - 35.0, F64(y % 101) - 70.0)
    dash = Mark { frame: 0, stroke: thin([from, from + point(F64(length % 20), 0)]) }
    gaps = dash.stroke.points().map(at => distance(at, center))
    if gaps.all(gap => gap < 36.0) { strokes.push(dash.stroke) }
    if gaps.all(gap => gap > 64.0) { clear.push(dash) }
    if strokes.has(dash.stroke) or clear.has(dash) { marks.push(dash) }
  }

  host = thin(if role == :on_scenery { [point(210, 85), point(100, 85)] } else { string })
  if role is :on_string | :on_scenery | :example_string { strokes.push(host) }
  if role is :on_string | :on_scenery {
    marks.insert(Int(turn) % (marks.size + 1), Mark { frame: 0, stroke: host })
  }

  var outfit = Outfit()
  outfit.change_into(marks)
  outline = thin(ring(center, 50))
  _ = match role {
    :example => outfit.add_whole(0, [outline])
    :example_string => outfit.add_whole(0, [host, outline])
    else => outfit.add(0, outline)
  }

  expect outfit.worn.size == clear.size + 1
  expect outfit.marks().filter(mark => clear.has(mark)) == clear
  whole = outfit.worn.filter(worn => not clear.has(worn.mark))[0]
  expect in_order(inks(whole, Pose.on(0)).flat_map(ink => ink.points))
    == in_order((strokes + [outline]).flat_map(stroke => stroke.points()))
}

test "a face that joins one eye by touching it takes in the other, but not a hair that sticks out" {
  var outfit = Outfit()
  _ = draw(edit outfit, [point(260, 60), point(260, 10)])
  for x in [212.0, 308.0] { _ = draw(edit outfit, [point(x, 85)]) }
  expect draw(edit outfit, ring(point(260, 85), 50)) == :joined(:scenery)
  expect outfit.marks().map(mark => mark.trimmings.size) == [0, 2]
}

test "a picture is left where it is if any of its strokes is outside the shape" {
  var outfit = Outfit()
  _ = outfit.add_whole(0, [thin([point(260, 85)]), thin([point(360, 85)])])
  expect draw(edit outfit, ring(point(260, 85), 50)) == :made(:scenery) and outfit.worn.size == 2
}

test "scenery is left in the notch of a shape, and in a ring that isn't filled in" {
  arrow: List<Point> = [
    point(200, 20), point(330, 90), point(200, 160), point(270, 90), point(200, 20),
  ]
  (dab, shape, kind) = each(
    (point(215, 90), arrow, Kind.scenery),
    (point(260, 60), ring(point(260, 60), 120), Kind.scenery),
    (point(728, 430), ring(point(728, 420), 50), Kind.dangle),
    (point(380, 130), ring(point(380, 130), 80), Kind.skin),
  )

  var outfit = Outfit()
  expect draw(edit outfit, [dab]) == :made(:scenery)
  expect draw(edit outfit, shape) == :made(kind) and outfit.worn.size == 2
}

test "an eye that a face takes in goes with it, as it swings on a string or hops as a bird" {
  center = each(point(1020, 140), point(400, 160))
  eye = center + point(20, -15)
  var outfit = Outfit()
  _ = draw(edit outfit, [eye])
  if center.x > 1000.0 { _ = draw(edit outfit, string) }
  _ = draw(edit outfit, ring(center, 50))
  expect outfit.worn.size == 1
  for frame in 1..400 {
    outfit.ride(1.0 / 30.0, Pose.on(frame), breeze)
    [face, dab] = inks(outfit.worn[0], Pose.on(frame)).last_items(2) else panic("one is missing")
    expect (distance(Bounds.around(face.points).center(), dab.points[0]) - 25.0).abs() < 1.0
  }
}
