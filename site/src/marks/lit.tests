import ../geometry { Point, point }
import ./mark { Mark }
import ./shapes { ring }
import ./stroke { Crayon, Stroke }

const far_shin = point(612, 470)

fn wear(path: [Point]) -> Worn {
  Worn(Mark { frame: 0, stroke: Stroke.through(:red, :thin, path) })
}

fn crayons(lines: [Ink]) -> List<Crayon> { lines.map(ink => ink.crayon) }

test "a lit mark's lines keep their order, so an eye stays on top of the face that came later" {
  pose = Pose.on(0)
  var worn = wear([point(260, 85)])
  worn.trim([Stroke.through(:blue, :thin, ring(point(260, 85), 30))], pose)
  worn.trim([Stroke.through(:green, :thin, [point(290, 85)])], pose)
  expect crayons(lit_lines(worn, pose)) == [:blue, :red, :green]
}

test "only paint on a far leg, and what's joined to it there, is kept behind the near legs" {
  pose = Pose.on(0)
  var paint = wear([far_shin, point(612, 360), point(640, 300), point(560, 300), point(555, 420)])
  paint.trim([Stroke.through(:blue, :thin, [far_shin])], pose)

  // Its fill goes back to the far leg that's inside it, but its line is on the near one.
  paint.trim([Stroke.through(:green, :thin, ring(point(575, 430), 70))], pose)
  lines = lit_lines(paint, pose)
  expect crayons(lines) == [:red, :blue, :red, :red, :green]
  expect over_near_legs(paint, lines) == lines[2..]

  string = wear([far_shin, point(720, 470)])
  expect string.kind() == :dangle and over_near_legs(string, lit_lines(string, pose)).size == 1
}
