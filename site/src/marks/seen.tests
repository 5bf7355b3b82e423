import ../animal/routine { Frame }
import ../geometry { point }
import ./layers { inks }
import ./mark { Mark }
import ./rope { Air }
import ./shapes { ring }
import ./stroke { Stroke, Tip }

// A ring or a line, round the shoulder or the hip, where it can be on most of the parts.
data Doodle { is_ring: Bool, tip: Tip, x: u8, y: u8, size: u8, slant: u8 }

fn Doodle.worn(self, middle: Point, frame: Frame) -> Worn {
  from = middle + point(F64(@x % 120) - 60.0, F64(@y % 120) - 60.0)
  path = if @is_ring {
    ring(from, 10.0 + F64(@size % 90))
  } else {
    [from, from + point(F64(@size % 200) - 100.0, F64(@slant % 200) - 100.0)]
  }

  stroke = Stroke.through(:red, @tip, path)
  Worn(Mark { frame, stroke: Stroke { ..stroke, poured: if @is_ring { :yellow } else { none } } })
}

test "poured paint never hides newer paint that would be seen without the color" (
  doodles: List<Doodle>,
  later: Frame,
) {
  middle = each(point(570, 330), point(260, 340))
  marks = doodles[..min(doodles.size, 5)]
    .map(doodle => doodle.worn(middle, 0))
    .filter(worn => worn.kind() == :skin)
  pose = Pose.on(each(0, later))
  pieces = back_to_front(marks, pose)
  for shape, poured in marks {
    if poured.mark.stroke.poured is none { continue }
    var plain = copy marks
    plain[shape] = poured.changed_to(Mark { ..poured.mark, stroke: poured.mark.stroke.line() })
    without_color = back_to_front(plain, pose)
    for newer in shape + 1..marks.size {
      // A shape that's wholly inside a newer color has to show on it.
      if inks(marks[newer], pose)[0].surrounds(inks(poured, pose)[0]) { continue }
      dots = marks[newer].points(pose)
      for i in 0..dots.size by 9 {
        at = dots[i] + point(1, 2)
        if shown_at(without_color, at, pose) == newer { expect shown_at(pieces, at, pose) == newer }
      }
    }
  }
}

test "a cord is taken between its dots, however far it's stretched" (later: Frame) {
  var cord = Worn(Mark {
    frame: 540,
    stroke: Stroke.through(:red, :thin, [
      point(728, 480), point(728, 525), point(560, 525), point(560, 490),
    ]),
  })

  expect cord.kind() == :cord
  pose = Pose.on(later)
  cord.ride(0.1, pose, Air { wind: -200, drag: 1 })
  dots = cord.points(pose)
  for i in 1..dots.size by 5 {
    expect mark_seen_at([cord], dots[i - 1].mix(dots[i], 0.5), 0, pose) == 0
  }
}

test "where no mark is seen, the eraser still reaches 12 units from a dot, and no farther" {
  dab = Worn(Mark { frame: 0, stroke: Stroke.through(:red, :thin, [point(400, 300)]) })
  expect [14.9, 15.1].map(gap => mark_seen_at([dab], point(400.0 + gap, 300), 12, Pose.on(0)))
    == [some(0), none]
}
