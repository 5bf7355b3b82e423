import math
import ../animal/routine { Frame, frame_count }
import ../geometry { Bounds, point }
import ../testing/doodles { calm, thin }
import ../testing/places { left_tip, right_tip }

fn from_horn(path: [Point]) -> Hanging {
  pose = Pose.on(0)
  start = Tie { dot: 0, pin: Pin(:right_horn, path[0], pose) }
  Hanging.dangle(thin(path), start, pose)
}

fn between_horns() -> Hanging {
  (pose, line) = (Pose.on(0), thin([left_tip, right_tip]))
  start = Tie { dot: 0, pin: Pin(:left_horn, left_tip, pose) }
  Hanging.cord(line, start, Tie { dot: 79, pin: Pin(:right_horn, right_tip, pose) })
}

fn settled(take hanging: Hanging) -> List<Point> {
  pose = Pose.on(0)
  for _ in 0..60 { hanging.swing(0.1, pose, calm) }
  hanging.points()
}

test "a dangle starts as it was drawn" {
  path = [right_tip, point(950, 60), point(990, 120), point(930, 130)]
  shown = from_horn(path).points()
  for i, at in thin(path).points() { expect distance(at, shown[i]) < 0.001 }
}

test "a dangle ends up straight below its pin, whichever way it was drawn" {
  points = settled(from_horn([right_tip, right_tip + each(point(80, 0), point(0, -80))]))
  expect distance(points[0], right_tip) < 0.01
  expect distance(points[20], point(886, 180)) < 0.5
}

test "a square on a string is still a square when it hangs" {
  corners = [point(966, 100), point(966, 80), point(1006, 80), point(1006, 120), point(966, 120)]
  points = settled(from_horn([right_tip] + corners))
  expect distance(points[25], points[35]).is_near(40, 1)
  expect distance(points[25], points[45]).is_near(56.6, 1)
}

// A chain that's 8% longer than its span of 316 sags by about 56.
test "a cord that's drawn straight goes slack" {
  expect Bounds.around(settled(between_horns())).high.y.is_near(156, 4)
}

test "a cord stays tied to both horns, and slack, through the whole routine" {
  var cord = between_horns()
  for frame in 0..frame_count {
    pose = Pose.on(frame)
    cord.swing(1.0 / 30.0, pose, calm)
    points = cord.points()
    expect distance(points[0], cord.start.pin.at(pose)) < 0.01
    expect cord.end is some(tie) and distance(points[79], tie.pin.at(pose)) < 0.01

    // The tied dots are in line with the rest, which are placed by their beads.
    for dot in [0, 79] {
      expect distance(points[dot], cord.bead_axes(dot).origin) < 0.01
    }

    expect math.sum(List.filled_by(79, i => distance(points[i], points[i + 1]))) > 330.0
  }
}

test "a dangle survives any jumps in time, and stays above the ground" (jumps: List<(Frame, u8)>) {
  var dangle = from_horn([right_tip, point(886, 500)])
  for (frame, ms) in jumps {
    dangle.swing(F64(ms % 101) / 1000.0, Pose.on(frame), calm)
    points = dangle.points()
    expect points.all(at => distance(at, points[0]) < 600.0 and at.y < 525.0)
  }
}

test "a move that takes no time carries a dangle along in one piece" {
  var dangle = from_horn([right_tip, point(950, 60), point(990, 120)])
  (drawn, lying) = (dangle.points(), Pose.on(540))
  dangle.swing(0, lying, calm)
  shift = dangle.start.pin.at(lying) - right_tip
  expect shift.y > 100.0
  for i, at in dangle.points() { expect distance(at, drawn[i] + shift) < 0.01 }
}

test "a move that takes no time keeps a cord unbroken" {
  var cord = between_horns()
  cord.swing(0, Pose.on(each(351, 540)), calm)
  points = cord.points()
  for i in 1..points.size { expect distance(points[i - 1], points[i]).is_near(4, 0.1) }
}
