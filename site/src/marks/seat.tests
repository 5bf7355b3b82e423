import ../animal/routine { Frame }
import ../geometry { distance, point }
import ../testing/doodles { breeze, medium, wear }
import ./paint { Pin }
import ./shapes { ring }
import ./stroke { Tip }
import ./worn { Worn }

// Every way to draw a closed shape, from each of its corners and in both directions.
fn ways_round(corners: [Point]) -> List<List<Point>> {
  paths = List.filled_by(corners.size, start => corners[start..] + corners[..start + 1])
  paths + paths.map(path => path.reversed())
}

fn seat_for(corners: [Point]) -> Part? { seat_of(medium(each(ways_round(corners))), Pose.on(0)) }

test "any closed shape that stands on any part is paint, and stays as it was drawn" (
  frame: Frame,
  part: Part,
  along: u8,
  tip: Tip,
  has_brim: Bool,
  lean: u8,
  sides: List<(u8, u8)>,
  way: u8,
) {
  // Its foot is in the middle of the part, and its peak is above the horns.
  pose = Pose.on(frame)
  foot = pose.hide(part).at(pose.hide(part).length() * F64(along) / 255.0, 0.5)
  peak = point(foot.x + F64(lean) - 128.0, -60)
  base: List<Point> = if has_brim { [foot - point(70, 0), foot + point(70, 0)] } else { [foot] }
  between = sides[..min(sides.size, 3)].map(((x, y)) => {
    point(foot.x + F64(x) - 128.0, foot.mix(peak, 0.1 + F64(y) / 320.0).y)
  })

  paths = ways_round(base + between + [peak])
  stroke = Stroke.through(:red, tip, paths[Int(way) % paths.size])
  var worn = wear(stroke, frame: frame)
  expect worn.kind() == :skin
  worn.ride(1, pose, breeze)
  expect worn.points(pose) == stroke.points()
}

test "a level brim sits by its middle, but a tilted one whose low end is in the air doesn't" {
  expect seat_for([point(300, 60), point(120, 230), point(330, 230)]) == :body
  expect seat_for([point(300, 60), point(120, 240), point(330, 230)]) is none
}

test "a cap with a thin peak sits by the middle of its level base, wherever it's begun" {
  corners = [point(748.2, 202), point(888.2, 202), point(690.2, 175.8), point(690.2, -60)]
  expect seat_for(corners) is not none
}

test "a level base sits by its middle, however gently the line leaves its ends" (
  left: (u8, u8),
  right: (u8, u8),
  way: u8,
) {
  // Only the middle of the base is on the right horn. The line leaves each end inward or outward.
  (start, end) = (point(816, 100), point(956, 100))
  after_end = end + point(F64(right.0) - 128.0, -1.0 - F64(right.1) / 8.0)
  before_start = start + point(F64(left.0) - 128.0, -1.0 - F64(left.1) / 8.0)
  paths = ways_round([start, end, after_end, point(886, -60), before_start])
  expect seat_of(medium(paths[Int(way) % paths.size]), Pose.on(0)) is not none
}

test "one of two feet is enough to sit on" {
  expect seat_for([point(200, 60), point(120, 230), point(220, 150), point(330, 230)]) == :body
}

test "one of two spikes that touches is enough not to sit" {
  expect seat_for([point(480, 240), point(440, 130), point(500, 170), point(565, 130)]) is none
  expect seat_for([point(480, 240), point(440, 120), point(500, 170), point(565, 130)]) == :body
}

test "a near miss counts at the foot, but not at the peak" {
  expect seat_for([point(728, 100), point(766, 182), point(690, 182)]) == :head
  expect seat_for([point(728, 100), point(766, 176), point(690, 176)]) is none
  expect seat_for([point(542, 130), point(520, 240), point(440, 240)]) == :body
}

test "a ring doesn't sit by its side, and an open shape doesn't sit at all" {
  expect seat_of(medium(ring(point(930, 130), 34)), Pose.on(0)) is none
  expect seat_of(medium([point(690, 210), point(728, 100), point(766, 210)]), Pose.on(0)) is none
}

fn wear_any_way(corners: [Point]) -> Worn { wear(medium(each(ways_round(corners)))) }

// Whether the dot that was drawn nearest to `drawn` keeps its place on a part, in a shake and a
// nap.
fn Worn.rides_with(self, part: Part, drawn: Point) -> Bool {
  points = @points(Pose.on(0))
  dot = List.filled_by(points.size, i => i).min_by(i => distance(points[i], drawn))
    else panic("no dots")
  pin = Pin(part, points[dot], Pose.on(0))
  [Pose.on(350), Pose.on(540)].all(pose => distance(@points(pose)[dot], pin.at(pose)) < 0.25)
}

test "a hat that only nearly touches rides with the head" {
  hat = wear_any_way([point(728, 100), point(766, 182), point(690, 182)])
  expect hat.kind() == :skin and hat.rides_with(:head, point(728, 100))
}

test "a wing rides with the back, even if it crosses a horn or nearly touches one" {
  for corner in [point(620, 120), point(542, 130)] {
    wing = wear_any_way([point(440, 230), point(450, 60), corner, point(500, 230)])
    expect wing.rides_with(:body, point(450, 60)) and wing.rides_with(:body, corner)
  }
}

test "a blanket that hangs onto a leg is carried by the back, and its hem by the leg" {
  blanket = wear_any_way([point(310, 440), point(280, 170), point(420, 170), point(420, 330)])
  expect blanket.rides_with(:body, point(350, 170))
  expect blanket.rides_with(:near_hind_leg, point(310, 440))
}

test "a little shape with one end of its base on the back is a bird, however it's drawn" {
  expect wear_any_way([point(475, 130), point(510, 188), point(440, 188)]).kind() == :bird
}

test "any little shape with a corner of its base on the back is a bird" (
  frame: Frame,
  along: u8,
  width: u8,
  faces_left: Bool,
  way: u8,
) {
  foot = Pose.on(frame).hide(:body).at(7.0 + F64(along) / 18.0, 0)
  base = point((40.0 + F64(width) / 12.0) * (if faces_left { -1.0 } else { 1.0 }), 0)
  paths = ways_round([foot, foot + base, foot + base / 2.0 - point(0, 100)])
  expect wear(medium(paths[Int(way) % paths.size]), frame: frame).kind() == :bird
}

// Goes once round a shape from any place on its edge, and then on for up to 40 units more.
fn overshot(corners: [Point], start: u8, extra: u8) -> List<Point> {
  once = corners + [corners[0]]
  var laps = List<Point>()
  for i in 1..once.size {
    steps = distance(once[i - 1], once[i]).ceil().to_int_clamped()
    laps.extend(List.filled_by(steps, step => once[i - 1].mix(once[i], F64(step) / F64(steps))))
  }

  from = laps.size * Int(start) / 256
  (laps + laps + laps)[from..from + laps.size + 1 + Int(extra) % 41]
}

test "any shape that stands on any part is paint, however far up to 40 units its line runs on" (
  frame: Frame,
  part: Part,
  along: u8,
  tip: Tip,
  brim: u8,
  lean: u8,
  is_backward: Bool,
  start: u8,
  extra: u8,
) {
  pose = Pose.on(frame)
  foot = pose.hide(part).at(pose.hide(part).length() * F64(along) / 255.0, 0.5)
  half = point(10.0 + F64(brim) / 4.0, 0)
  corners: List<Point> = [foot - half, foot + half, point(foot.x + F64(lean) - 128.0, -60)]
  path = overshot(if is_backward { corners.reversed() } else { corners }, start, extra)
  stroke = Stroke.through(:red, tip, path)
  expect seat_of(stroke, pose) is not none
  expect wear(stroke, frame: frame).kind() == :skin
}

test "a party hat rides with the head from each of 64 starting points, with 24 or 40 units too many" {
  corners = [point(728, 100), point(766, 205), point(690, 205)]
  path = overshot(each(corners, corners.reversed()), u8(each(0..64) * 4), each(24, 40))
  hat = wear(medium(path))
  expect hat.kind() == :skin and hat.rides_with(:head, corners[0])
}

test "a shape whose ends cross stands on either of them, if they're level" (height: u8) {
  // Only the right one is on the back, and the loop itself is well above it.
  top = point(205, 20.0 + F64(height) / 8.0)
  path: List<Point> = [point(175, 232), point(265, 150), top, point(145, 150), point(235, 232)]
  expect seat_of(medium(each(path, path.reversed())), Pose.on(0)) is not none
}

test "a tilted brim whose low end is in the air doesn't sit, wherever its line runs on" (
  start: u8,
  extra: u8,
) {
  corners = [point(300, 60), point(120, 240), point(330, 230)]
  path = overshot(each(corners, corners.reversed()), start, extra)
  expect seat_of(medium(path), Pose.on(0)) is none
}

test "a little ring on the back is a bird, however far up to 40 units its line runs on" (
  start: u8,
  extra: u8,
) {
  stroke = medium(overshot(ring(point(380, 178), 30)[1..], start, extra))
  expect stroke.is_loop() and wear(stroke).kind() == :bird
}
