import ../animal/routine { Frame }
import ../geometry { point }
import ../testing/doodles { breeze, draw, thin, wear, wearing }
import ../testing/places { carried }
import ./inking { inks }
import ./mark { Mark }
import ./outfit { Outfit }
import ./shapes { ring }
import ./stroke { Stroke, Tip }

// A ring or a line, round the shoulder or the hip, where it can be on most of the parts.
data Doodle { is_ring: Bool, tip: Tip, x: u8, y: u8, size: u8, slant: u8 }

fn Doodle.worn(self, middle: Point) -> Worn {
  from = middle + point(F64(@x % 120) - 60.0, F64(@y % 120) - 60.0)
  path = if @is_ring {
    ring(from, 10.0 + F64(@size % 90))
  } else {
    [from, from + point(F64(@size % 200) - 100.0, F64(@slant % 200) - 100.0)]
  }

  stroke = Stroke.through(:red, @tip, path)
  wear(Stroke { ..stroke, poured: if @is_ring { :yellow } else { none } })
}

// Takes the color out of each shape in turn, and looks at every `stride`th dot of the newer paint.
fn expect_newer_paint_seen(doodles: [Doodle], middle: Point, pose: Pose, stride: Int) {
  marks = doodles.map(doodle => doodle.worn(middle)).filter(worn => worn.kind() == :skin)
  with_color = steps_for(back_to_front(marks, pose), pose)
  for shape, poured in marks {
    if poured.mark.stroke.poured is none { continue }
    var plain = copy marks
    plain[shape] = poured.changed_to(Mark { ..poured.mark, stroke: poured.mark.stroke.line() })
    without_color = steps_for(back_to_front(plain, pose), pose)
    line = poured.points(pose)
    for newer in shape + 1..marks.size {
      // A shape that's wholly inside a newer color has to show on it.
      if inks(marks[newer], pose)[0].surrounds(inks(poured, pose)[0]) { continue }
      for i, dot in marks[newer].points(pose) {
        at = dot + point(1, 2)
        if i % stride != 0 or shown_at(without_color, at, pose) != newer { continue }
        seen = shown_at(with_color, at, pose) else panic("the buffalo has covered it")

        // A third mark, or the shape's line beneath it, may come out from behind a part instead.
        is_color = seen == shape and distance_to_line(line, at) > poured.mark.stroke.tip.width / 2.0
        expect seen == newer or (marks.size > 2 and not is_color)
      }
    }
  }
}

const shoulder = point(570, 330)
const neck = point(640, 300)

test "poured paint never hides newer paint that would be seen without the color" (
  doodles: List<Doodle>,
  later: Frame,
) {
  (middle, pose) = (each(shoulder, neck, point(260, 340)), Pose.on(each(0, later)))
  expect_newer_paint_seen(doodles[..min(doodles.size, 5)], middle, pose, 9)
}

// Piles of poured rings that once went wrong, mostly because one is wholly inside a newer one.
const piles: List<(Point, List<(Tip, u8, u8, u8)>)> = [
  (shoulder, [(:thin, 173, 146, 29), (:thin, 15, 15, 36)]),
  (shoulder, [(:thick, 50, 76, 2), (:thick, 161, 3, 62), (:thick, 45, 105, 37)]),
  (neck, [(:thin, 0, 0, 0), (:thin, 7, 0, 4), (:thin, 0, 0, 5), (:thin, 8, 0, 13)]),
  (neck, [(:thin, 162, 148, 29), (:thick, 129, 0, 201), (:thick, 0, 181, 83)]),
  (
    shoulder,
    [(:thick, 83, 0, 62), (:thick, 55, 140, 23), (:thick, 18, 79, 253), (:medium, 187, 42, 123)],
  ),
]

test "nor does it in a pile of colors, where the outer ones are cut by the parts" {
  (middle, rings) = each(piles)
  doodles = rings.map(((tip, x, y, size)) => Doodle { is_ring: true, tip, x, y, size, slant: 0 })
  expect_newer_paint_seen(doodles, middle, Pose.on(0), 1)
}

test "a stripe across two colors shows on both, where the leg that they lie on swings under it" {
  lines: List<(List<Point>, Bool)> = [
    (ring(point(510, 335), 65), true),
    (ring(point(550, 305), 24), true),
    ([point(535, 240), point(535, 316), point(510, 325), point(510, 362)], false),
  ]
  marks = lines.map(((path, is_poured)) => {
    stroke = Stroke.through(:red, :thick, path)
    wear(Stroke { ..stroke, poured: if is_poured { :yellow } else { none } })
  })

  var times_over_leg = 0
  for frame in 0..80 by 2 {
    pose = Pose.on(frame)
    at = marks[2].points(pose).last() else panic("it has no dots")
    expect mark_seen_at(marks, at, 0, pose) == 2
    if pose.part_at(at) == :near_front_leg { times_over_leg += 1 }
  }

  expect times_over_leg > 0
}

test "a cord is taken between its dots, however far it's stretched" (later: Frame) {
  var cord =
    wear(thin([point(728, 480), point(728, 525), point(560, 525), point(560, 490)]), frame: 540)

  expect cord.kind() == :cord
  pose = Pose.on(later)
  cord.ride(0.1, pose, breeze)
  dots = cord.points(pose)
  for i in 1..dots.size by 5 {
    expect mark_seen_at([cord], dots[i - 1].mix(dots[i], 0.5), 0, pose) == 0
  }
}

test "where no mark is seen, the eraser still reaches 12 units from a dot, and no farther" {
  dab = wear(thin([point(400, 300)]))
  expect [14.9, 15.1].map(gap => mark_seen_at([dab], point(400.0 + gap, 300), 12, Pose.on(0)))
    == [some(0), none]
}

test "the eraser can't reach scenery that the buffalo hides" {
  var outfit = Outfit()
  at = point(400, 250)
  _ = outfit.add(540, thin([at]))
  expect not outfit.erase(at, Pose.on(0))
  expect outfit.erase(at, Pose.on(540))
  expect outfit.worn.is_empty()
}

test "the eraser takes the stripe that's tapped, and not a newer one beside it" {
  var outfit = Outfit()
  for x in [420.0, 434.0] { _ = draw(edit outfit, [point(x, 270), point(x, 330)]) }
  expect outfit.erase(point(420, 298), Pose.on(0))
  expect outfit.worn.map(worn => worn.mark.stroke.end().x) == [434.0]
}

test "the eraser takes the nearest ink that's in reach, and the top one of any that it's on" (
  dabs: List<(Tip, u8, u8)>,
) {
  var outfit = Outfit()
  for (tip, x, y) in dabs {
    at = point(390.0 + F64(x) / 4.0, 270.0 + F64(y) / 4.0)
    _ = outfit.add(0, Stroke.through(:red, tip, [at]))
  }

  tapped = point(410, 290)
  var left = outfit.marks()
  gaps =
    left.map(mark => max(distance(mark.stroke.end(), tapped) - mark.stroke.tip.width / 2.0, 0.0))
  if gaps.find_last_where(gap => gap <= 12.0 and gap == gaps.min()) is some(i) {
    _ = left.remove(i)
  }

  _ = outfit.erase(tapped, Pose.on(0))
  expect outfit.marks() == left
}

test "where a string lies over newer paint, the eraser takes the string" {
  var outfit = Outfit()
  expect draw(edit outfit, [point(420, 380), point(420, 490)]) == :made(:dangle)
  expect draw(edit outfit, [point(400, 396), point(440, 396)]) == :made(:skin)
  expect outfit.erase(point(420, 396), Pose.on(0)) and outfit.count(:dangle) == 0
}

test "the eraser takes the paint that shows on a color, and the color anywhere else" {
  // A dab on the body is in a ring on the body, or in one that's over a near leg too.
  (dab, center) = each((point(430, 300), point(430, 300)), (point(490, 360), point(510, 335)))
  paths: List<List<Point>> = [[dab], ring(center, 65)]
  var outfit = wearing(each(paths, paths.reversed()))
  expect outfit.pour(:blue, center - point(0, 40), Pose.on(0)) == :shape(:skin)

  // The leg swings under the dab, on some of these frames.
  pose = Pose.on(each(0, 10, 20, 30, 540))
  (tapped, dots_left) = each((dab, thin(paths[1]).dots.size), (center - point(0, 40), 1))
  expect outfit.erase(carried(:body, tapped, pose), pose)
  expect outfit.marks().map(mark => mark.stroke.dots.size) == [dots_left]
}

test "the eraser takes a color, and not the paint that a near leg hides behind it" {
  var outfit = wearing([[Pose.on(0).hide(:far_front_leg).at(9.6, 0.4)]])
  _ = outfit.add_whole(0, [thin([point(540, 450)]), thin(ring(point(540, 450), 150))])
  expect outfit.pour(:blue, point(612, 465), Pose.on(0)) == :shape(:skin)

  (pose, trimmings_left) = each((Pose.on(19), 0), (Pose.on(0), 1))
  expect outfit.erase(outfit.worn[0].points(pose)[0], pose)
  expect outfit.marks().map(mark => mark.trimmings.size) == [trimmings_left]
}
