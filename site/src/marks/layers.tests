import math { pi }
import ../animal/routine { Frame }
import ../geometry { nearest_share, point }
import ../testing/doodles { breeze, inks_in, thin, wear }
import ./contact { measure }
import ./shapes { ring }

// The order of the inks, the body and the front legs.
fn order(worn: Worn) -> List<Text> {
  names: List<Text> = back_to_front([worn], Pose.on(0))
    .map(piece => if piece is :hide(part) { "{part.label}" } else { "ink" })
  names.filter(name => name is "ink" | "body" or name.ends_with("front leg"))
}

test "one line from a far leg, over the body and down a near leg, is drawn in three layers" {
  worn = wear(thin([
    point(612, 460), point(612, 360), point(640, 300), point(560, 300), point(555, 420),
  ]))
  expect order(worn) == ["far front leg", "ink", "body", "ink", "front leg", "ink"]
}

test "scenery is behind the buffalo, and a dangle from its belly is in front" {
  expect order(wear(thin([point(300, 60)]))) == ["ink", "far front leg", "body", "front leg"]
  expect order(wear(thin([point(420, 410), point(420, 490)])))
    == ["far front leg", "body", "front leg", "ink"]
}

test "a dangle on a far leg, and a cord between both, stay behind the near legs" {
  (far, far_hind) = (point(612, 480), point(250, 480))
  for path in [[far, point(720, 480)], [far, far_hind]] {
    expect order(wear(thin(path))) == ["far front leg", "ink", "body", "front leg"]
  }
}

test "a cord from a far leg to a near one starts behind the near legs, and ends in front" {
  (far, near) = (point(612, 480), point(535, 480))
  for path in [[far, near], [near, far]] {
    expect order(wear(thin(path))) == ["far front leg", "ink", "body", "front leg", "ink"]
  }
}

test "a bird is in front of the buffalo" {
  expect order(wear(thin(ring(point(380, 178), 30))))
    == ["far front leg", "body", "front leg", "ink"]
}

test "any scribble can be worn, and all of it is drawn" (
  frame: Frame,
  later: Frame,
  start: (u8, u8),
  turns: List<(u8, u8)>,
) {
  corners = [start] + turns[..min(turns.size, 5)]
  var worn = wear(
    thin(corners.map(((x, y)) => point(150.0 + F64(x) * 3.0, 60.0 + F64(y) * 2.0))),
    frame: frame,
  )
  for i, at in worn.points(Pose.on(frame)) {
    expect (at - worn.mark.stroke.dots[i].point()).length() < 0.001
  }

  worn.ride(0.1, Pose.on(later), breeze)
  shown = inks(worn, Pose.on(later)).flat_map(ink => ink.points)
  again = front_inks(worn, Pose.on(later)).sum(ink => ink.points.size)
  expect shown.size == worn.mark.stroke.dots.size + again and shown.all(at => at.is_finite())
}

test "a round bird is filled in, but a nose ring and a painted circle aren't" {
  centers = [point(380, 178), point(728, 400), point(420, 300)]
  expect centers.map(at => inks(wear(thin(ring(at, 30))), Pose.on(0))[0].fill is not none)
    == [true, false, false]
}

test "a loop whose ends cross is filled in, but not between its ends, and all its ink is kept" {
  worn =
    wear(thin([point(230, 150), point(300, 80), point(260, 40), point(220, 80), point(290, 150)]))
  ink = inks(worn, Pose.on(0))[0]
  expect ink.is_filled_at(point(260, 80)) and not ink.is_filled_at(point(260, 142))
  expect ink.points == worn.mark.stroke.points()
}

// The canvas fills wherever the edge goes round a point, however many times. This adds up the
// angles that it turns through, and leaves out a point that's on the edge itself.
fn is_painted_over(edge: [Point], at: Point) -> Bool {
  var angle = 0.0
  for i, from in edge {
    to = edge[(i + 1) % edge.size]
    if distance(from.mix(to, nearest_share(from, to, at)), at) < 0.001 { return false }
    angle += (from - at).cross(to - at).atan2((from - at).dot(to - at))
  }

  angle.abs() > pi
}

type Doodle = dab | dash | ring | ring_twice

fn Doodle.path(self, at: Point, size: F64) -> List<Point> {
  match self {
    :dab => [at]
    :dash => [at, at + point(size, size)]
    :ring => ring(at, size)
    :ring_twice => ring(at, size) + ring(at, size)
  }
}

// A first stroke of each kind, and the place where more are crowded round it. The paint lies on a
// far leg, the body and a near leg, so what's joined to it can be on any of three layers.
const hosts: List<(List<Point>, Point)> = [
  ([point(260, 85)], point(260, 85)),
  (ring(point(380, 190), 18), point(380, 180)),
  ([point(890, 140), point(990, 140)], point(960, 140)),
  ([point(570, 100), point(886, 100)], point(728, 100)),
  (
    [point(612, 460), point(612, 360), point(640, 300), point(560, 300), point(555, 420)],
    point(585, 400),
  ),
]

// The black first stroke has others joined to it, each in a crayon of its own.
fn crowded(host: Int, doodles: [(Doodle, u8, u8, u8)], pose: Pose) -> Worn {
  (path, middle) = hosts[host]
  var worn = wear(thin(path, crayon: :black))
  for i, (doodle, x, y, size) in doodles[..min(doodles.size, 8)] {
    at = middle + point(F64(x % 41) - 20.0, F64(y % 41) - 20.0)
    added = thin(doodle.path(at, 6.0 + F64(size % 48)), crayon: Crayon.all[i])
    worn.trim([added], Pose.on(0))
  }

  worn.ride(0.1, pose, breeze)
  worn
}

fn shown(worn: Worn, pose: Pose) -> List<Ink> { inks_in(back_to_front([worn], pose)) }

fn would_cover(cover: Ink, ink: Ink) -> Bool {
  cover.fill is some(fill) and ink.points.all(at => is_painted_over(fill.edge, at))
}

test "no fill is drawn over a stroke of its own mark that's wholly inside it, in any pose" (
  doodles: List<(Doodle, u8, u8, u8)>,
  frame: Frame,
) {
  pose = Pose.on(each(0, frame))
  drawn = shown(crowded(each(0..hosts.size), doodles, pose), pose)
  for i, ink in drawn {
    expect not drawn[i + 1..].any(later => would_cover(later, ink))
  }
}

test "what's on a far leg stays behind the body, whatever it's inside or round" (
  doodles: List<(Doodle, u8, u8, u8)>,
  frame: Frame,
) {
  pose = Pose.on(each(0, frame))
  worn = crowded(hosts.size - 1, doodles, pose)
  pieces = back_to_front([worn], pose)
  body = pieces.find_where(piece => piece is :hide(:body)) else panic("there's no body")
  for far in inks(worn, pose).filter(ink => ink.layer == :on(:far_front_leg)) {
    expect pieces[..body].any(
      piece => piece is :ink(ink) and ink.crayon == far.crayon and ink.points == far.points
    )
  }
}

test "a stroke that's inside no fill keeps its turn, and all are still drawn" (
  doodles: List<(Doodle, u8, u8, u8)>,
) {
  pose = Pose.on(0)
  worn = crowded(each(0..hosts.size - 1), doodles, pose)
  (oldest_first, drawn) = (inks(worn, pose), shown(worn, pose))
  free =
    oldest_first.filter(ink => not oldest_first.any(other => other.is_filled_at(ink.points[0])))
  expect drawn.filter(ink => free.has(ink)) == free
  expect drawn.sorted_by(ink => Int(ink.crayon)) == oldest_first.sorted_by(ink => Int(ink.crayon))
}

test "an eye comes forward to its face's layer, but the face goes back for an eye on a far leg" {
  // The face is joined to the near leg. The eye is nearer to the paint on the body or the far leg.
  (face, eye, layer) = each(
    (point(565, 350), point(592, 302), Layer.on(:near_front_leg)),
    (point(575, 430), point(600, 450), Layer.on(:far_front_leg)),
  )

  pose = Pose.on(0)
  var worn = crowded(hosts.size - 1, [], pose)
  worn.trim([thin([eye], crayon: :blue)], pose)
  worn.trim([thin(ring(face, 60), crayon: :yellow)], pose)
  joined_to = inks(worn, pose).last_items(2).map(ink => ink.layer)
  expect joined_to[0] != joined_to[1] and joined_to[1] == :on(:near_front_leg)
  expect shown(worn, pose).filter(ink => ink.crayon != :black).map(ink => (ink.crayon, ink.layer))
    == [(:yellow, layer), (:blue, layer)]
}

// The nearest layer on which a crayon is drawn at a point.
fn layer_of(crayon: Crayon, at: Point, drawn: [Ink]) -> Layer? {
  drawn.last_where(ink => ink.crayon == crayon and ink.points.has(at))?.layer
}

// Follows a cord from its end on a far leg, and counts the dots until it's over another part.
fn dots_behind(touches: [Part?], leg: Part) -> Int {
  var count = 0
  while touches[count] is none or touches[count] == leg { count += 1 }
  count
}

test "a cord from a far leg is in front from where it first crosses another part, with its beads" (
  frame: Frame,
  later: Frame,
  part: Part,
  spots: (u8, u8, u8),
) {
  pose = Pose.on(frame)
  (leg, other) = (pose.hide(each(Part.far_front_leg, Part.far_hind_leg)), pose.hide(part))
  from = leg.at(10.0 + F64(spots.0 % 10), 0.5)
  to = other.at(other.length() * F64(spots.1 % 10 + 1) / 11.0, 0.5)
  path = [from, from.mix(to, 0.5) + point(F64(spots.2 % 100), 0), to]
  var worn = wear(thin(each(path[..], path.reversed())), frame: frame)
  :cord(cord) = copy worn.hold else return
  (start, end) = (cord.start.pin.part, cord.end?.pin.part else panic("a cord has two ends"))

  touches = measure(worn.mark.stroke, pose).touches
  count = touches.size
  bead = Int(spots.2) % count
  worn.trim([thin([worn.points(pose)[bead]], crayon: :blue)], pose)
  now = Pose.on(later)
  worn.ride(0.1, now, breeze)
  (drawn, points) = (shown(worn, now), worn.points(now))
  for i, at in points {
    expected: Layer = match (start.is_far_leg(), end.is_far_leg()) {
      (true, true) => :on(start)
      (true, false) if i < dots_behind(touches, start) => :on(start)
      (false, true) if count - 1 - i < dots_behind(touches.reversed(), end) => :on(end)
      else => :foreground
    }

    expect layer_of(:red, at, drawn) == expected
    if i == worn.mark.trimmings[0].dot {
      expect drawn.filter(ink => ink.crayon == :blue).map(ink => ink.layer) == [expected]
    }

    // However far it's stretched, the line is unbroken.
    expect i == 0 or drawn.any(ink => ink.points.has(at) and ink.points.has(points[i - 1]))
  }
}
