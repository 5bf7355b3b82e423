import math { pi }
import ../animal/routine { Frame }
import ../geometry { point }
import ../testing/doodles { box, breeze, calm, reloaded, thin, wearing }
import ../testing/places { above_rump }
import ./attachment { Kind }
import ./ink { Ink }
import ./layers { Layer }
import ./outfit { Outfit }
import ./shapes { ring }
import ./stroke { Crayon }

fn chosen(paths: [List<Point>], at: Point) -> Int? {
  shape_at(wearing(paths).worn, at, Pose.on(0))?.mark
}

test "of the rings round a point, the smallest is chosen, and then the newest" (
  rings: List<(u8, u8)>,
) {
  var paths = List<List<Point>>(), expected: Int? = none, least = 1000.0
  for (size, shift) in rings[..min(rings.size, 8)] {
    (radius, aside) = (15.0 + F64(size % 4) * 20.0, F64(shift % 5) * 10.0)
    if aside < radius and radius <= least {
      expected = paths.size
      least = radius
    }

    paths.push(ring(above_rump + point(aside, 0), radius))
  }

  expect chosen(paths, above_rump) == expected
}

test "a stroke's area is what the color would cover" {
  expect thin(box(above_rump, 80, 40)).area() == 80 * 40 * 200
  expect thin(box(above_rump, 80, 40).reversed()).area() == 80 * 40 * 200

  // The loops of a bow go opposite ways round. It's large, since the dots cut its corners a little.
  bow: List<Point> = [point(0, 0), point(800, 600), point(800, 0), point(0, 600), point(0, 0)]
  (path, area) = each((bow, 240_000.0), (ring(above_rump, 60) + ring(above_rump, 60), pi * 3600.0))
  expect (F64(thin(path).area()) / 200.0 / area - 1.0).abs() < 0.02
}

test "a long thin shape is chosen over a rounder one that has a shorter line" {
  paths: List<List<Point>> = [box(above_rump - point(150, 12), 300, 24), ring(above_rump, 60)]
  expect chosen(paths, above_rump) == 0 and chosen(paths.reversed(), above_rump) == 1
}

test "open lines are ignored, even if they make a shape together" {
  square = box(point(200, 40), 100, 100)
  var outfit = Outfit()
  for side in [square[..3], square[2..]] { _ = outfit.add(0, thin(side)) }
  before = outfit.marks()
  expect outfit.pour(:blue, above_rump, Pose.on(0)) is none and outfit.marks() == before
}

test "a shape that the buffalo hides is passed over, until it's seen again" {
  at = point(400, 250)
  var outfit = Outfit()
  expect outfit.add(540, thin(ring(at, 25))) == :made(:scenery)
  expect outfit.pour(:blue, at, Pose.on(0)) == :coat(:body)
  expect outfit.pour(:blue, at, Pose.on(540)) == :shape(:scenery)
  expect outfit.pour(:blue, at, Pose.on(540)) is none
  expect outfit.pour(:pink, at, Pose.on(540)) == :shape(:scenery)
}

test "a ball on a string is poured into where it hangs now, and the string is left alone" {
  var outfit = wearing([[point(890, 140), point(970, 140)]])
  _ = outfit.add(0, thin(ring(point(990, 140), 20)))
  for _ in 0..60 { outfit.ride(0.1, Pose.on(0), calm) }
  expect outfit.pour(:blue, point(990, 140), Pose.on(0)) is none
  expect outfit.pour(:blue, point(890, 240), Pose.on(0)) == :shape(:dangle)
  expect inks(outfit.worn[0], Pose.on(0)).map(ink => ink.poured) == [none, some(Crayon.blue)]
}

test "a shape keeps its color when a string picks it up, and after a reload" {
  var outfit = wearing([ring(point(990, 140), 20)])
  expect outfit.pour(:blue, point(990, 140), Pose.on(0)) == :shape(:scenery)
  expect outfit.add(0, thin([point(890, 140), point(970, 140)])) == :made(:dangle)
  opened = reloaded(outfit)
  expect opened.worn.size == 1
  expect inks(opened.worn[0], Pose.on(0))[1] is Ink { poured: some(:blue), fill: some(_), .. }
}

// From the body to the face, with a loop on the way.
const curl = [point(620, 318)][..] + ring(point(655, 330), 12) + [point(692, 318)]

test "a curl in a cord from a far leg is poured where it's seen, in front or behind" {
  (from, middle, to, layer) = each(
    (point(615, 410), point(573, 422), point(532, 410), Layer.foreground),
    (point(640, 440), point(603, 452), point(560, 440), Layer.on(:far_front_leg)),
  )

  path = [from][..] + ring(middle, 11) + [to]
  var outfit = wearing([each(path[..], path.reversed())])
  expect outfit.pour(:blue, middle, Pose.on(0)) == :shape(:cord)
  expect inks(outfit.worn[0], Pose.on(0)).last_where(ink => ink.poured == :blue)?.layer == layer
}

// A closed first stroke of each kind, and a point inside it.
const closed_shapes: List<(Kind, List<Point>, Point)> = [
  (:skin, ring(point(430, 300), 40), point(430, 300)),
  (:dangle, ring(point(728, 400), 30), point(728, 410)),
  (:cord, curl, point(655, 330)),
  (:bird, ring(point(400, 180), 32), point(400, 180)),
  (:scenery, ring(above_rump, 40), above_rump),
]

test "a mark of any kind moves just as it would have without the color, or without its Undo" (
  later: List<Frame>,
) {
  (kind, path, middle) = each(closed_shapes)
  var plain = wearing([path]), poured = wearing([path])
  expect poured.pour(:blue, middle, Pose.on(0)) == :shape(kind)
  looks = [poured.marks(), plain.marks()]
  for i, frame in later[..min(later.size, 10)] {
    pose = Pose.on(frame)
    plain.ride(0.05, pose, breeze)
    poured.ride(0.05, pose, breeze)
    poured.change_into(looks[i % 2])
    expect poured.count(kind) == 1 and poured.worn[0].points(pose) == plain.worn[0].points(pose)
  }
}

// Where all the outfit's lines are, leaving out paint's color, which repeats its line.
fn dots_of(outfit: Outfit, pose: Pose) -> List<(F64, F64)> {
  lines = outfit.worn.flat_map(worn => inks(worn, pose).filter(ink => ink.has_line()))
  lines.flat_map(ink => ink.points.map(at => (at.x, at.y))).sorted_by(at => at)
}

test "no pour loses or moves a line, or changes a mark that isn't scenery" (
  frame: Frame,
  later: Frame,
  rings: List<(u8, u8, u8)>,
) {
  // They're crowded round the back and the left horn, where there can be marks of every kind.
  pose = Pose.on(frame)
  corner = pose.hide(:body).at(22, 0) - point(60, 110)
  circles = rings[..min(rings.size, 6)].map(((x, y, size)) => {
    (corner + point(F64(x), F64(y)) / 2.0, 5.0 + F64(size) / 2.0)
  })

  var outfit = Outfit()
  for (center, radius) in circles { _ = outfit.add(frame, thin(ring(center, radius))) }
  before = copy outfit
  for (center, _) in circles { _ = outfit.pour(:blue, center, pose) }
  expect dots_of(outfit, pose) == dots_of(before, pose)

  [was, now] = [before, outfit].map(
    each_one => each_one.worn.filter(worn => worn.kind() != :scenery)
  ) else panic("there are two")
  expect now.map(worn => worn.kind()) == was.map(worn => worn.kind())
  for i, worn in was {
    expect now[i].points(Pose.on(later)) == worn.points(Pose.on(later))
    for j, added in worn.mark.trimmings {
      expect now[i].place(now[i].mark.trimmings[j], Pose.on(later)).dots
        == worn.place(added, Pose.on(later)).dots
    }
  }
}

test "of two rings that are alike in one mark, the later is poured into" {
  var outfit = Outfit()
  for _ in 0..2 { _ = outfit.add(0, thin(ring(above_rump, 30))) }
  expect shape_at(outfit.worn, above_rump, Pose.on(0)) == Shape { mark: 0, stroke: :trimming(0) }
}

test "poured paint is back where it was drawn on its own frame, after a reload too" (
  frame: Frame,
  later: Frame,
) {
  pose = Pose.on(frame)
  middle = pose.hide(:body).at(18, 0.4)
  stroke = thin(ring(middle, 40))
  var outfit = Outfit()
  _ = outfit.add(frame, stroke)
  expect outfit.pour(:blue, middle, pose) == :shape(:skin)
  outfit.ride(0.1, Pose.on(later), breeze)

  for worn in [outfit.worn[0], reloaded(outfit).worn[0]] {
    expect stroke.fill() is some(fill) and inks(worn, pose)[0].fill?.edge == fill.edge
  }
}
