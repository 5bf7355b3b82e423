import ../geometry { point }
import ../testing/doodles { thin, wear }
import ./shapes { ring }
import ./stroke { Crayon }

const far_shin = point(612, 470)

fn crayons(lines: [Ink]) -> List<Crayon> { lines.map(ink => ink.crayon) }

test "a lit mark's lines keep their order, so an eye stays on top of the face that came later" {
  pose = Pose.on(0)
  var worn = wear(thin([point(260, 85)]))
  worn.trim([thin(ring(point(260, 85), 30), crayon: :blue)], pose)
  worn.trim([thin([point(290, 85)], crayon: :green)], pose)
  expect crayons(lit_lines(worn, pose)) == [:blue, :red, :green]
}

test "only paint on a far leg, and what's joined to it there, is kept behind the near legs" {
  pose = Pose.on(0)
  var paint =
    wear(thin([far_shin, point(612, 360), point(640, 300), point(560, 300), point(555, 420)]))
  paint.trim([thin([far_shin], crayon: :blue)], pose)

  // Its fill goes back to the far leg that's inside it, but its line is on the near one.
  paint.trim([thin(ring(point(575, 430), 70), crayon: :green)], pose)
  lines = lit_lines(paint, pose)
  expect crayons(lines) == [:red, :blue, :red, :red, :green]
  expect over_near_legs(paint, lines) == lines[2..]

  string = wear(thin([far_shin, point(720, 470)]))
  expect string.kind() == :dangle and over_near_legs(string, lit_lines(string, pose)).size == 1
}
