import ../geometry { Point, distance, point }
import ../testing/doodles { ball, box, breeze, draw, in_order, settle_on, string, thin, wearing }
import ../testing/places { above_rump }
import ./mark { Mark }
import ./outfit { Outfit }
import ./shapes { ring }

test "a string picks up a ball that was drawn first, with the dot inside it" {
  var outfit = Outfit()
  expect draw(edit outfit, ball) == :made(:scenery)
  expect draw(edit outfit, [point(990, 140)]) == :joined(:scenery)
  expect draw(edit outfit, string) == :made(:dangle)
  expect outfit.worn.size == 1
  expect distance(settle_on(edit outfit, 0)[2], point(890, 240)) < 2.0
}

test "a string leaves large scenery where it is" {
  var outfit = Outfit()
  _ = draw(edit outfit, [point(970, 20), point(970, 400)])
  _ = draw(edit outfit, string)
  expect outfit.count(:scenery) == 1 and outfit.count(:dangle) == 1
}

test "a string leaves large scenery where it is, even if that began with a little stroke" {
  var outfit = Outfit()
  expect draw(edit outfit, [point(975, 140), point(990, 140)]) == :made(:scenery)
  expect draw(edit outfit, [point(990, 140), point(990, 560), point(700, 560)]) == :joined(:scenery)
  expect draw(edit outfit, string) == :made(:dangle)
  expect outfit.count(:scenery) == 1
}

test "a piece of scenery is picked up just if all of it is small, however many strokes it's in" (
  steps: List<(u8, u8)>,
) {
  // Each stroke begins where the one before it ended, and they all keep to the right of the horn.
  var outfit = Outfit(), drawn = List<Point>(), from = point(975, 140)
  for (x, y) in [(u8(64), u8(128))] + steps[..min(steps.size, 6)] {
    stroke = thin([from, from + point(F64(x) / 4.0, F64(y) - 128.0)])
    _ = outfit.add(0, stroke)
    drawn.extend(stroke.points())
    from = stroke.end()
  }

  expect outfit.worn.size == 1 and draw(edit outfit, string) == :made(:dangle)
  expect (outfit.count(:scenery) == 0) == (Bounds.around(drawn).longer_side() <= 200.0)
}

// How a ring comes to be filled in, and where its middle is.
table Role       | x: F64 | y: F64 {
  in_sky         | 260.0  | 85.0
  on_back        | 400.0  | 160.0
  on_string      | 1020.0 | 140.0
  on_scenery     | 260.0  | 85.0
  example        | 260.0  | 85.0
  example_string | 1020.0 | 140.0
}

test "a shape that's filled in takes in just the scenery that's wholly inside it, where it is" (
  dashes: List<(u8, u8, u8)>,
  turn: u8,
) {
  role = each(Role.all)
  center = point(role.x, role.y)

  // Each dash is a piece of scenery, which is either well inside the ring or clear of it.
  var marks = List<Mark>(), strokes = List<Stroke>(), clear = List<Mark>()
  for (x, y, length) in dashes {
    from = center + point(F64(x % 111) - 35.0, F64(y % 101) - 70.0)
    dash = Mark { frame: 0, stroke: thin([from, from + point(F64(length % 20), 0)]) }
    gaps = dash.stroke.points().map(at => distance(at, center))
    if gaps.all(gap => gap < 36.0) { strokes.push(dash.stroke) }
    if gaps.all(gap => gap > 64.0) { clear.push(dash) }
    if strokes.has(dash.stroke) or clear.has(dash) { marks.push(dash) }
  }

  host = thin(if role == :on_scenery { [point(210, 85), point(100, 85)] } else { string })
  if role is :on_string | :on_scenery | :example_string { strokes.push(host) }
  if role is :on_string | :on_scenery {
    marks.insert(Int(turn) % (marks.size + 1), Mark { frame: 0, stroke: host })
  }

  var outfit = Outfit()
  outfit.change_into(marks)
  outline = thin(ring(center, 50))
  _ = match role {
    :example => outfit.add_whole(0, [outline])
    :example_string => outfit.add_whole(0, [host, outline])
    else => outfit.add(0, outline)
  }

  expect outfit.worn.size == clear.size + 1
  expect outfit.marks().filter(mark => clear.has(mark)) == clear
  whole = outfit.worn.filter(worn => not clear.has(worn.mark))[0]
  expect in_order(inks(whole, Pose.on(0)).flat_map(ink => ink.points))
    == in_order((strokes + [outline]).flat_map(stroke => stroke.points()))
}

test "a face that joins one eye by touching it takes in the other, but not a hair that sticks out" {
  var outfit = Outfit()
  _ = draw(edit outfit, [point(260, 60), point(260, 10)])
  for x in [212.0, 308.0] { _ = draw(edit outfit, [point(x, 85)]) }
  expect draw(edit outfit, ring(point(260, 85), 50)) == :joined(:scenery)
  expect outfit.marks().map(mark => mark.trimmings.size) == [0, 2]
}

test "a piece of scenery is left where it is if any of its strokes is outside the shape" {
  var outfit = Outfit()
  _ = outfit.add_whole(0, [thin([point(260, 85)]), thin([point(360, 85)])])
  expect draw(edit outfit, ring(point(260, 85), 50)) == :made(:scenery) and outfit.worn.size == 2
}

test "scenery is left in the notch of a shape, and in a ring that isn't filled in" {
  arrow: List<Point> = [
    point(200, 20), point(330, 90), point(200, 160), point(270, 90), point(200, 20),
  ]
  (dab, shape, kind) = each(
    (point(215, 90), arrow, Kind.scenery),
    (point(260, 60), ring(point(260, 60), 120), Kind.scenery),
    (point(728, 430), ring(point(728, 420), 50), Kind.dangle),
    (point(380, 130), ring(point(380, 130), 80), Kind.skin),
  )

  var outfit = Outfit()
  expect draw(edit outfit, [dab]) == :made(:scenery)
  expect draw(edit outfit, shape) == :made(kind) and outfit.worn.size == 2
}

test "an eye that a face takes in goes with it, as it swings on a string or hops as a bird" {
  center = each(point(1020, 140), point(400, 160))
  eye = center + point(20, -15)
  var outfit = Outfit()
  _ = draw(edit outfit, [eye])
  if center.x > 1000.0 { _ = draw(edit outfit, string) }
  _ = draw(edit outfit, ring(center, 50))
  expect outfit.worn.size == 1
  for frame in 1..400 {
    outfit.ride(1.0 / 30.0, Pose.on(frame), breeze)
    [face, dab] = inks(outfit.worn[0], Pose.on(frame)).last_items(2) else panic("one is missing")
    expect (distance(Bounds.around(face.points).center(), dab.points[0]) - 25.0).abs() < 1.0
  }
}

// A large shape of each kind that can have one, which is round the sky at the left.
const large_shapes: List<(Kind, List<Point>)> = [
  (:scenery, box(point(-100, -100), 600, 250)),
  (
    :skin,
    [
      point(400, 215), point(-100, 150), point(-100, -100), point(500, -100), point(500, 150),
      point(400, 215),
    ],
  ),
]

test "a poured shape takes in the scenery that's wholly inside it, within the limit of 400 units" {
  (kind, path) = each(large_shapes)
  length = each(400.0, 404.0)
  (grass, star, poking_out) =
    ([point(0, 20), point(length, 20)], ring(above_rump, 20), [point(50, 60), point(50, 400)])
  var outfit = wearing([grass, path, star, poking_out])
  expect outfit.worn[1].kind() == kind
  expect outfit.pour(:blue, point(100, 100), Pose.on(0)) == :shape(kind)

  (taken, left): (List<List<Point>>, List<List<Point>>) = if length == 400.0 or kind == :scenery {
    ([grass, star], [path, poking_out])
  } else {
    ([star], [grass, path, poking_out])
  }

  expect outfit.marks().map(mark => mark.stroke.dots) == left.map(line => thin(line).dots)
  host = outfit.worn[left.size - 2]
  expect host.mark.trimmings.map(added => host.place(added, Pose.on(0)))
    == taken.map(line => thin(line))
}

test "what a long loop on a cord takes in goes with it, and not with the nearest bit of the cord" {
  var outfit = wearing([[point(570, 100), point(886, 100)]])
  _ = outfit.add(0, thin([point(630, 60)]))
  expect outfit.add(0, thin(box(point(610, -40), 230, 135))) == :joined(:cord)
  expect outfit.pour(:blue, point(728, 40), Pose.on(0)) == :shape(:cord) and outfit.worn.size == 1
  for _ in 0..30 { outfit.ride(0.1, Pose.on(350), breeze) }
  [_, outline, dab] = inks(outfit.worn[0], Pose.on(350)) else panic("one is missing")
  expect (
    distance(outline.points[0], dab.points[0]) - distance(point(610, -40), point(630, 60))
  ).abs() < 0.3
}
