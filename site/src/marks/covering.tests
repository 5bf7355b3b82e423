// What a fill hides of other marks. fills.tests has what it hides of its own.
import ../animal/pose { Pose }
import ../animal/routine { Frame }
import ../geometry { Point, distance_to_line, point }
import ../testing/doodles { inks_in, thin, wear }
import ./inking { inks }
import ./layers { Piece, back_to_front }
import ./mark { Mark }
import ./seen { mark_on_top, mark_seen_at }
import ./shapes { ring }
import ./steps { as_drawn, crowded, steps_for }
import ./stroke { Crayon, Stroke, Tip }
import ./worn { Worn }

test "paint that's wholly inside a poured shape is drawn after it" (
  rings: List<(u8, u8, u8)>,
  frame: Frame,
) {
  marks = crowded(rings).filter(worn => worn.kind() == :skin)
  pose = Pose.on(each(0, frame))
  drawn = as_drawn(back_to_front(marks, pose), pose: pose, has_copies: false)
  for i, piece in drawn {
    :ink(MarkedInk { ink: color, .. }) = piece else continue
    fill = color.fill else continue
    for earlier in drawn[..i] {
      :ink(marked) = earlier else continue
      ink = marked.ink

      // What lies along the very edge, as the shape's own line does, is neither in nor out.
      is_inside = not color.points.has(ink.points[0]) and fill.holds(ink.points)
      expect not is_inside
        or drawn[i..].any(
          later => later is :ink(again)
            and again == MarkedInk { ..marked, ink: Ink { ..ink, layer: again.ink.layer } }
        )
    }
  }
}

test "a pale fill still hides another mark's paint, whatever is poured elsewhere" {
  pose = Pose.on(0)
  dab = wear(thin([point(430, 300)], crayon: :blue))
  var pale = wear(thin([point(400, 300)]))
  pale.trim([thin(ring(point(430, 300), 20))], pose)
  var poured = wear(thin(ring(point(300, 270), 20), crayon: :green))
  poured.pour(:first, :white)
  crayons = inks_in(back_to_front([dab, pale, poured], pose)).map(ink => ink.crayon)
  expect crayons == [:blue, :red, :red, :green, :green]
}

test "paint that's behind the head stays behind it, inside a shape that's poured on the face" {
  pose = Pose.on(0)
  face = thin(ring(point(728, 290), 45), poured: :white)
  dab = Ink {
    stroke: :first,
    turn: 0,
    form: :line,
    layer: :on(:body),
    crayon: :blue,
    tip: :thin,
    points: [point(700, 290)],
  }

  on_neck = Piece.ink(MarkedInk { mark: 1, is_paint: true, ink: dab })
  pieces = back_to_front([wear(face)], pose) + [on_neck]
  drawn = as_drawn(pieces.sorted_by(piece => piece.depth()))
  last = drawn.find_last_where(piece => piece == on_neck) else panic("it isn't drawn")
  expect drawn[last..].has(Piece.hide(:head))
}

// The other crayons that are drawn after the color which has a red line.
fn seen_in_red(marks: [Worn]) -> List<Crayon> {
  inks = inks_in(as_drawn(back_to_front(marks, Pose.on(0))))
  red = inks.find_where(ink => ink.poured is not none and ink.crayon == :red)
    else panic("it isn't there")
  Set.of(inks[red..].map(ink => ink.crayon).filter(crayon => crayon != :red)).into_list()
}

test "a stripe that a newer color covers doesn't come back in an older one that's inside that" {
  (spot, stripe) = (ring(point(400, 300), 20), [point(300, 300), point(500, 300)])
  marks = [
    wear(thin(spot, poured: :white)),
    wear(thin(stripe, crayon: :blue)),
    wear(thin(ring(point(400, 300), 50), crayon: :green, poured: :pink)),
  ]
  expect seen_in_red(marks) == [:green]
}

test "a newer shape that's poured over a blanket's edge keeps the older eye that's inside it" {
  (blanket, eye) = (ring(point(510, 335), 65), [point(440, 320), point(456, 320)])
  marks = [
    wear(thin(eye, crayon: :blue)),
    wear(thin(blanket, poured: :white)),
    wear(thin(ring(point(448, 320), 25), crayon: :green, poured: :pink)),
  ]
  expect seen_in_red(marks) == [:green, :blue] and seen_in_red(marks[..2]) == []
}

test "a new stroke shows on its own mark's color, even in a save that has no turns" {
  var blanket = wear(thin(ring(point(510, 335), 65), poured: :white))
  blanket.trim([thin([point(420, 320), point(470, 320)], crayon: :blue)], Pose.on(0))
  expect seen_in_red([blanket]) == [:blue]
}

// A ring or a line, round the shoulder or the hip, where it can be on most of the parts.
data Doodle { is_ring: Bool, tip: Tip, x: u8, y: u8, size: u8, slant: u8 }

fn Doodle.worn(self, middle: Point) -> Worn {
  from = middle + point(F64(@x % 120) - 60.0, F64(@y % 120) - 60.0)
  path = if @is_ring {
    ring(from, 10.0 + F64(@size % 90))
  } else {
    [from, from + point(F64(@size % 200) - 100.0, F64(@slant % 200) - 100.0)]
  }

  stroke = Stroke.through(:red, @tip, path)
  wear(Stroke { ..stroke, poured: if @is_ring { :yellow } else { none } })
}

// Takes the color out of each shape in turn, and looks at every `stride`th dot of the newer paint.
fn expect_newer_paint_seen(doodles: [Doodle], middle: Point, pose: Pose, stride: Int) {
  marks = doodles.map(doodle => doodle.worn(middle)).filter(worn => worn.kind() == :skin)
  with_color = steps_for(back_to_front(marks, pose), pose)
  for shape, poured in marks {
    if poured.mark.stroke.poured is none { continue }
    var plain = copy marks
    plain[shape] = poured.changed_to(Mark { ..poured.mark, stroke: poured.mark.stroke.line() })
    without_color = steps_for(back_to_front(plain, pose), pose)
    line = poured.points(pose)
    for newer in shape + 1..marks.size {
      // A shape that's wholly inside a newer color has to show on it.
      if inks(marks[newer], pose)[0].surrounds(inks(poured, pose)[0]) { continue }
      for i, dot in marks[newer].points(pose) {
        at = dot + point(1, 2)
        if i % stride != 0 or mark_on_top(without_color, at, pose) != newer { continue }
        seen = mark_on_top(with_color, at, pose) else panic("the buffalo has covered it")

        // A third mark, or the shape's line beneath it, may come out from behind a part instead.
        is_color = seen == shape and distance_to_line(line, at) > poured.mark.stroke.tip.width / 2.0
        expect seen == newer or (marks.size > 2 and not is_color)
      }
    }
  }
}

const shoulder = point(570, 330)
const neck = point(640, 300)

test "poured paint never hides newer paint that would be seen without the color" (
  doodles: List<Doodle>,
  later: Frame,
) {
  (middle, pose) = (each(shoulder, neck, point(260, 340)), Pose.on(each(0, later)))
  expect_newer_paint_seen(doodles[..min(doodles.size, 5)], middle, pose, 9)
}

// Piles of poured rings that once went wrong, mostly because one is wholly inside a newer one.
const piles: List<(Point, List<(Tip, u8, u8, u8)>)> = [
  (shoulder, [(:thin, 173, 146, 29), (:thin, 15, 15, 36)]),
  (shoulder, [(:thick, 50, 76, 2), (:thick, 161, 3, 62), (:thick, 45, 105, 37)]),
  (neck, [(:thin, 0, 0, 0), (:thin, 7, 0, 4), (:thin, 0, 0, 5), (:thin, 8, 0, 13)]),
  (neck, [(:thin, 162, 148, 29), (:thick, 129, 0, 201), (:thick, 0, 181, 83)]),
  (
    shoulder,
    [(:thick, 83, 0, 62), (:thick, 55, 140, 23), (:thick, 18, 79, 253), (:medium, 187, 42, 123)],
  ),
]

test "nor does it in a pile of colors, where the outer ones are cut by the parts" {
  (middle, rings) = each(piles)
  doodles = rings.map(((tip, x, y, size)) => Doodle { is_ring: true, tip, x, y, size, slant: 0 })
  expect_newer_paint_seen(doodles, middle, Pose.on(0), 1)
}

test "a stripe across two colors shows on both, where the leg that they lie on swings under it" {
  lines: List<(List<Point>, Bool)> = [
    (ring(point(510, 335), 65), true),
    (ring(point(550, 305), 24), true),
    ([point(535, 240), point(535, 316), point(510, 325), point(510, 362)], false),
  ]
  marks = lines.map(((path, is_poured)) => {
    stroke = Stroke.through(:red, :thick, path)
    wear(Stroke { ..stroke, poured: if is_poured { :yellow } else { none } })
  })

  var times_over_leg = 0
  for frame in 0..80 by 2 {
    pose = Pose.on(frame)
    at = marks[2].points(pose).last() else panic("it has no dots")
    expect mark_seen_at(marks, at, 0, pose) == 2
    if pose.part_at(at) == :near_front_leg { times_over_leg += 1 }
  }

  expect times_over_leg > 0
}
