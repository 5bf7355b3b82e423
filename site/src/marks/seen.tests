import ../animal/routine { Frame }
import ../geometry { point }
import ../testing/doodles { breeze, draw, thin, wear, wearing }
import ../testing/places { carried }
import ./outfit { Outfit }
import ./shapes { ring }
import ./stroke { Stroke, Tip }

// For the tests of other modules, which ask what the picture shows.
pub fn mark_on_top(steps: [Step], target: Point, pose: Pose) -> Int? {
  shown_at(steps, target, pose)
}

test "a cord is taken between its dots, however far it's stretched" (later: Frame) {
  var cord =
    wear(thin([point(728, 480), point(728, 525), point(560, 525), point(560, 490)]), frame: 540)

  expect cord.kind() == :cord
  pose = Pose.on(later)
  cord.ride(0.1, pose, breeze)
  dots = cord.points(pose)
  for i in 1..dots.size by 5 {
    expect mark_seen_at([cord], dots[i - 1].mix(dots[i], 0.5), 0, pose) == 0
  }
}

test "where no mark is seen, the eraser still reaches 12 units from a dot, and no farther" {
  dab = wear(thin([point(400, 300)]))
  expect [14.9, 15.1].map(gap => mark_seen_at([dab], point(400.0 + gap, 300), 12, Pose.on(0)))
    == [some(0), none]
}

test "the eraser can't reach scenery that the buffalo hides" {
  var outfit = Outfit()
  at = point(400, 250)
  _ = outfit.add(540, thin([at]))
  expect not outfit.erase(at, Pose.on(0))
  expect outfit.erase(at, Pose.on(540))
  expect outfit.worn.is_empty()
}

test "the eraser takes the stripe that's tapped, and not a newer one beside it" {
  var outfit = Outfit()
  for x in [420.0, 434.0] { _ = draw(edit outfit, [point(x, 270), point(x, 330)]) }
  expect outfit.erase(point(420, 298), Pose.on(0))
  expect outfit.worn.map(worn => worn.mark.stroke.end().x) == [434.0]
}

test "the eraser takes the nearest ink that's in reach, and the top one of any that it's on" (
  dabs: List<(Tip, u8, u8)>,
) {
  var outfit = Outfit()
  for (tip, x, y) in dabs {
    at = point(390.0 + F64(x) / 4.0, 270.0 + F64(y) / 4.0)
    _ = outfit.add(0, Stroke.through(:red, tip, [at]))
  }

  tapped = point(410, 290)
  var left = outfit.marks()
  gaps =
    left.map(mark => max(distance(mark.stroke.end(), tapped) - mark.stroke.tip.width / 2.0, 0.0))
  if gaps.find_last_where(gap => gap <= 12.0 and gap == gaps.min()) is some(i) {
    _ = left.remove(i)
  }

  _ = outfit.erase(tapped, Pose.on(0))
  expect outfit.marks() == left
}

test "where a string lies over newer paint, the eraser takes the string" {
  var outfit = Outfit()
  expect draw(edit outfit, [point(420, 380), point(420, 490)]) == :made(:dangle)
  expect draw(edit outfit, [point(400, 396), point(440, 396)]) == :made(:skin)
  expect outfit.erase(point(420, 396), Pose.on(0)) and outfit.count(:dangle) == 0
}

test "the eraser takes the paint that shows on a color, and the color anywhere else" {
  // A dab on the body is in a ring on the body, or in one that's over a near leg too.
  (dab, center) = each((point(430, 300), point(430, 300)), (point(490, 360), point(510, 335)))
  paths: List<List<Point>> = [[dab], ring(center, 65)]
  var outfit = wearing(each(paths, paths.reversed()))
  expect outfit.pour(:blue, center - point(0, 40), Pose.on(0)) == :shape(:skin)

  // The leg swings under the dab, on some of these frames.
  pose = Pose.on(each(0, 10, 20, 30, 540))
  (tapped, dots_left) = each((dab, thin(paths[1]).dots.size), (center - point(0, 40), 1))
  expect outfit.erase(carried(:body, tapped, pose), pose)
  expect outfit.marks().map(mark => mark.stroke.dots.size) == [dots_left]
}

test "the eraser takes a color, and not the paint that a near leg hides behind it" {
  var outfit = wearing([[Pose.on(0).hide(:far_front_leg).at(9.6, 0.4)]])
  _ = outfit.add_whole(0, [thin([point(540, 450)]), thin(ring(point(540, 450), 150))])
  expect outfit.pour(:blue, point(612, 465), Pose.on(0)) == :shape(:skin)

  (pose, trimmings_left) = each((Pose.on(19), 0), (Pose.on(0), 1))
  expect outfit.erase(outfit.worn[0].points(pose)[0], pose)
  expect outfit.marks().map(mark => mark.trimmings.size) == [trimmings_left]
}
