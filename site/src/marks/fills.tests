import math { pi }
import ../animal/pose { Pose }
import ../animal/routine { Frame }
import ../geometry { Point, distance, nearest_share, point }
import ../testing/doodles { breeze, inks_in, shown_alone, thin, wear }
import ./inking { inks }
import ./layers { Layer, back_to_front }
import ./shapes { ring }
import ./stroke { Crayon }
import ./worn { Worn }

// The canvas fills wherever the edge goes round a point, however many times. This adds up the
// angles that it turns through, and leaves out a point that's on the edge itself.
fn is_painted_over(edge: [Point], at: Point) -> Bool {
  var angle = 0.0
  for i, from in edge {
    to = edge[(i + 1) % edge.size]
    if distance(from.mix(to, nearest_share(from, to, at)), at) < 0.001 { return false }
    angle += (from - at).cross(to - at).atan2((from - at).dot(to - at))
  }

  angle.abs() > pi
}

type Doodle = dab | dash | ring | ring_twice

fn Doodle.path(self, at: Point, size: F64) -> List<Point> {
  match self {
    :dab => [at]
    :dash => [at, at + point(size, size)]
    :ring => ring(at, size)
    :ring_twice => ring(at, size) + ring(at, size)
  }
}

// A first stroke of each kind, and the place where more are crowded round it. The paint lies on a
// far leg, the body and a near leg, so what's joined to it can be on any of three layers.
const hosts: List<(List<Point>, Point)> = [
  ([point(260, 85)], point(260, 85)),
  (ring(point(380, 190), 18), point(380, 180)),
  ([point(890, 140), point(990, 140)], point(960, 140)),
  ([point(570, 100), point(886, 100)], point(728, 100)),
  (
    [point(612, 460), point(612, 360), point(640, 300), point(560, 300), point(555, 420)],
    point(585, 400),
  ),
]

// The black first stroke has others joined to it, each in a crayon of its own.
fn crowded(host: Int, doodles: [(Doodle, u8, u8, u8)], pose: Pose) -> Worn {
  (path, middle) = hosts[host]
  var worn = wear(thin(path, crayon: :black))
  for i, (doodle, x, y, size) in doodles[..min(doodles.size, 8)] {
    at = middle + point(F64(x % 41) - 20.0, F64(y % 41) - 20.0)
    added = thin(doodle.path(at, 6.0 + F64(size % 48)), crayon: Crayon.all[i])
    worn.trim([added], Pose.on(0))
  }

  worn.ride(0.1, pose, breeze)
  worn
}

fn would_cover(cover: Ink, ink: Ink) -> Bool {
  cover.fill is some(fill) and ink.points.all(at => is_painted_over(fill.edge, at))
}

test "no fill is drawn over a stroke of its own mark that's wholly inside it, in any pose" (
  doodles: List<(Doodle, u8, u8, u8)>,
  frame: Frame,
) {
  pose = Pose.on(each(0, frame))
  drawn = shown_alone(crowded(each(0..hosts.size), doodles, pose), pose)
  for i, ink in drawn {
    expect not drawn[i + 1..].any(later => would_cover(later, ink))
  }
}

test "what's on a far leg stays behind the body, whatever it's inside or round" (
  doodles: List<(Doodle, u8, u8, u8)>,
  frame: Frame,
) {
  pose = Pose.on(each(0, frame))
  worn = crowded(hosts.size - 1, doodles, pose)
  pieces = back_to_front([worn], pose)
  body = pieces.find_where(piece => piece is :hide(:body)) else panic("there's no body")
  for far in inks(worn, pose).filter(ink => ink.layer == :on(:far_front_leg)) {
    expect inks_in(pieces[..body]).any(ink => ink.crayon == far.crayon and ink.points == far.points)
  }
}

test "a stroke that's inside no fill keeps its turn, and all are still drawn" (
  doodles: List<(Doodle, u8, u8, u8)>,
) {
  pose = Pose.on(0)
  worn = crowded(each(0..hosts.size - 1), doodles, pose)
  (oldest_first, drawn) = (inks(worn, pose), shown_alone(worn, pose))
  free =
    oldest_first.filter(ink => not oldest_first.any(other => other.is_filled_at(ink.points[0])))
  expect drawn.filter(ink => free.has(ink)) == free
  expect drawn.sorted_by(ink => Int(ink.crayon)) == oldest_first.sorted_by(ink => Int(ink.crayon))
}

test "an eye comes forward to its face's layer, but the face goes back for an eye on a far leg" {
  // The face is joined to the near leg. The eye is nearer to the paint on the body or the far leg.
  (face, eye, layer) = each(
    (point(565, 350), point(592, 302), Layer.on(:near_front_leg)),
    (point(575, 430), point(600, 450), Layer.on(:far_front_leg)),
  )

  pose = Pose.on(0)
  var worn = crowded(hosts.size - 1, [], pose)
  worn.trim([thin([eye], crayon: :blue)], pose)
  worn.trim([thin(ring(face, 60), crayon: :yellow)], pose)
  joined_to = inks(worn, pose).last_items(2).map(ink => ink.layer)
  expect joined_to[0] != joined_to[1] and joined_to[1] == :on(:near_front_leg)
  expect shown_alone(worn, pose)
      .filter(ink => ink.crayon != :black)
      .map(ink => (ink.crayon, ink.layer))
    == [(:yellow, layer), (:blue, layer)]
}
