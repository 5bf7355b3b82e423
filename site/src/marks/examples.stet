// Doodles that show each kind of mark. They're only strokes, placed to suit the buffalo's pose, and
// they get their attachments by the same rule as a child's.
import ../animal/head
import ../animal/pose { Pose }
import ../geometry { Point, curve_through, point }
import ./attachment { Kind }
import ./shapes { bell, flag, flower, heart, ring, spiral, star }
import ./stroke { Crayon, Stroke }

// The strokes of an example, of which the first is the one that's attached. The examples of a kind
// take turns, and come in other colors when they go round again.
pub fn example(kind: Kind, turn: Int, pose: Pose) -> List<Stroke> {
  choices = match kind {
    :skin => paintings(pose)
    :dangle => dangles(pose)
    :cord => cords(pose)
    :bird => birds(pose)
    :scenery => scenery()
  }

  round = turn / choices.size
  choices[turn % choices.size].map(stroke => Stroke {
    ..stroke,
    crayon: bright(Int(stroke.crayon) + round),
  })
}

// Goes round the crayons, leaving out white and black.
fn bright(number: Int) -> Crayon { Crayon.all[number % Int(Crayon.white)] }

fn thin(crayon: Crayon, path: [Point]) -> Stroke { Stroke.through(crayon, :thin, path) }

fn medium(crayon: Crayon, path: [Point]) -> Stroke { Stroke.through(crayon, :medium, path) }

fn paintings(pose: Pose) -> List<List<Stroke>> {
  (body, leg, face) = (pose.hide(:body), pose.hide(:near_front_leg), head.axes(pose.stance))
  zigzag = List.filled_by(13, i => body.at(8.5 + F64(i) * 1.2, 0.07 + F64(i % 2) * 0.1))
  sock = List.filled_by(6, i => leg.at(10.5 + F64(i) * 1.1, 0.12 + F64(i % 2) * 0.76))
  moustache =
    curve_through([point(-56, 22), point(-38, 44), point(0, 32), point(38, 44), point(56, 22)], 5)
  [
    [medium(:yellow, spiral(body.at(18.2, 0.5), 56))],
    [medium(:teal, zigzag)],
    [medium(:pink, flower(body.at(10.6, 0.42), 36))],
    [medium(:red, sock)],
    [medium(:purple, moustache.map(at => face.place(at)))],
    [medium(:orange, star(body.at(23.8, 0.43), 36))],
  ]
}

fn dangles(pose: Pose) -> List<List<Stroke>> {
  horn = pose.hide(:right_horn).at(12.5, 0.2)
  tail = pose.hide(:tail).at(22, 0.5)
  belly = pose.hide(:body).at(18.5, 1)
  (bell_top, charm) = (horn + point(34, 104), tail + point(-50, 20))
  [
    [
      thin(:red, [horn, bell_top]),
      medium(:red, [bell_top + point(0, 53)]),
      thin(:orange, bell(bell_top)),
    ],
    [thin(:purple, [tail, charm]), thin(:pink, star(charm + point(-20, 8), 28))],
    [thin(:teal, [belly, belly + point(0, 44)]), thin(:red, heart(belly + point(0, 44)))],
  ]
}

fn cords(pose: Pose) -> List<List<Stroke>> {
  (left, right) = (pose.hide(:left_horn).at(18.5, 0.5), pose.hide(:right_horn).at(18.5, 0.5))
  (tail, ear) = (pose.hide(:tail).at(7, 0.5), pose.hide(:left_ear).at(10, 0.5))
  flags =
    List.filled_by(5, i => thin(bright(i * 2 + i / 4), flag(left.mix(right, F64(i + 1) / 6.0))))
  beads = List.filled_by(9, i => thin(bright(i), ring(tail.mix(ear, F64(i + 1) / 10.0), 10)))
  [[thin(:blue, [left, right])] + flags, [thin(:green, [tail, ear])] + beads]
}

fn birds(pose: Pose) -> List<List<Stroke>> {
  perches: List<(Crayon, F64, F64)> = [
    (:blue, 14, 23), (:red, 18.4, 19), (:green, 9.6, 17), (:purple, 21.6, 15),
  ]
  perches.map(((crayon, along, size)) => [
    thin(crayon, ring(pose.hide(:body).at(along, 0) - point(0, size + 3.0), size)),
  ])
}

fn scenery() -> List<List<Stroke>> {
  [[thin(:orange, star(point(300, 70), 34))], [thin(:pink, heart(point(400, 50)))]]
}
