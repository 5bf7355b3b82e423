import ../animal/head
import ../animal/parts { Part }
import ../animal/routine { Frame }
import ../geometry { Point, distance, point }
import ../testing/doodles {
  ball, breeze, draw, party_hat, reloaded, settle_on, sky_frame, string, thin, wearing,
}
import ../testing/places { above_rump }
import ./attachment { Kind, choose }
import ./layers { back_to_front }
import ./mark { Mark }
import ./outfit { Outfit }
import ./shapes { ring }

test "a ball hangs from its string, if the string is drawn first" {
  var outfit = Outfit()
  expect draw(edit outfit, string) == :made(:dangle)
  expect draw(edit outfit, ball) == :joined(:dangle)
  expect distance(settle_on(edit outfit, 0)[1], point(890, 240)) < 2.0
}

test "a string is joined where it hangs now, and not where it was drawn" {
  var outfit = Outfit()
  _ = draw(edit outfit, string)
  _ = settle_on(edit outfit, 0)
  expect draw(edit outfit, ball) == :made(:scenery)
  expect draw(edit outfit, ring(point(890, 240), 20)) == :joined(:dangle)
}

test "a body and two legs make one upright bird, in any order" {
  strokes: List<List<Point>> = [
    ring(point(380, 165), 20),
    [point(372, 184), point(372, 208)],
    [point(388, 184), point(388, 208)],
  ]
  var outfit = Outfit()
  for i in each([0, 1, 2], [1, 0, 2], [1, 2, 0]) { _ = draw(edit outfit, strokes[i]) }
  expect outfit.worn.size == 1 and outfit.count(:bird) == 1

  // The back slopes steeply while the buffalo kneels.
  standing = settle_on(edit outfit, 0)
  kneeling = settle_on(edit outfit, 466)
  expect kneeling[0].y > standing[0].y + 20.0
  for i in 1..3 {
    expect distance(kneeling[i] - kneeling[0], standing[i] - standing[0]) < 0.2
  }
}

test "a leg that's mostly on the hide, or that has a long foot, still joins its bird" {
  leg: List<Point> =
    each([point(380, 204), point(380, 232)], [point(384, 184), point(384, 206), point(430, 202)])
  var outfit = Outfit()
  expect draw(edit outfit, ring(point(380, 188), 20)) == :made(:bird)
  expect draw(edit outfit, leg) == :joined(:bird)
}

test "birds that stand side by side stay two, and paint below them stays paint" {
  var outfit = Outfit()
  expect draw(edit outfit, ring(point(360, 188), 20)) == :made(:bird)
  expect draw(edit outfit, ring(point(404, 188), 20)) == :made(:bird)
  expect draw(edit outfit, [point(360, 214), point(360, 240)]) == :made(:skin)
}

test "coloring that slips over the edge of the back is paint, even beside a bird" {
  var coloring = List.filled_by(8, i => point(330.0 + F64(i) * 14.0, 220.0 + F64(i % 2) * 70.0))
  coloring[2].y = 204.0
  var outfit = Outfit()
  expect draw(edit outfit, ring(point(380, 188), 20)) == :made(:bird)
  expect draw(edit outfit, coloring) == :made(:skin)
}

test "paint on a far leg stays behind the near legs, even beside a bird's long tail" {
  var outfit = Outfit()
  expect draw(edit outfit, ring(point(290, 184), 20)) == :made(:bird)
  expect draw(edit outfit, [point(268, 180), point(110, 200), point(110, 470), point(232, 470)])
    == :joined(:bird)
  _ = draw(edit outfit, [point(244, 470), point(270, 470)])
  pose = Pose.on(0)
  expect outfit.worn.flat_map(worn => inks(worn, pose)).last()?.layer == :on(:far_hind_leg)
}

test "a line over any edge that's well away from the back is never taken by a bird" (
  frame: Frame,
  part: Part,
  along: u8,
  x: u8,
  y: u8,
) {
  pose = Pose.on(frame)
  hide = pose.hide(part)
  edge = hide.at(hide.length() * F64(along) / 255.0, 1)
  step = point(F64(x) - 128.0, F64(y) - 128.0) / 10.0
  line = thin([edge - step, edge + step])
  if distance(edge, pose.hide(:body).at(pose.hide(:body).nearest_spot(edge).along, 0)) < 60.0 {
    return
  }

  // The bird has a stroke that reaches right up to the line.
  var outfit = Outfit()
  bird = thin(ring(pose.hide(:body).at(14, 0) - point(0, 22), 20))
  expect outfit.add_whole(frame, [bird, thin([edge])]) == :made(:bird)
  if choose(measure(line, pose)) is not :scenery { expect outfit.add(frame, line) is :made(_) }
}

test "a stroke that's wholly inside birds joins the newest, and is seen where it was drawn" (
  frame: Frame,
  place: (u8, u8),
  size: u8,
) {
  pose = Pose.on(frame)
  perch = pose.hide(:body).at(14, 0) - point(0, 22)
  at = perch + point(F64(place.0 % 29) - 14.0, F64(place.1 % 29) - 14.0)
  reach = 4.0 + F64(size % 8)
  stroke = thin(each([at][..], [at - point(reach, 0), at + point(reach, 0)], ring(at, reach)))

  // The third bird stands clear, and a newer string hangs in front of the others.
  var outfit = Outfit()
  paths: List<List<Point>> = [
    ring(perch, 36),
    ring(perch + point(2, 0), 36),
    ring(pose.hide(:body).at(20, 0) - point(0, 20), 18),
    [perch + point(0, 40), perch - point(0, 150)],
  ]
  outfit.change_into(paths.map(path => Mark { frame, stroke: thin(path) }))
  expect outfit.count(:bird) == 3 and outfit.count(:dangle) == 1
  expect outfit.add(frame, stroke) == :joined(:bird)
  expect outfit.marks().map(mark => mark.trimmings.size) == [0, 1, 0, 0]
  expect stacked_on_top(outfit.worn[1], pose) == stroke.points()
}

fn stacked_on_top(worn: Worn, pose: Pose) -> List<Point> {
  :ink(top) = back_to_front([worn], pose).last() else panic("the buffalo is in front")
  top.ink.points
}

test "a stroke joins a bird by the fill of its body, when its legs were drawn first" {
  var outfit = Outfit()
  _ = outfit.add_whole(0, [
    thin([point(400, 208), point(400, 180)]),
    thin(ring(point(400, 195), 36)),
  ])
  expect draw(edit outfit, [point(390, 220), point(410, 220)]) == :joined(:bird)
}

// A mark of each kind, and a place that touches it, from which a line can go up or left in the air.
const hosts: List<(Kind, List<Point>, Point)> = [
  (:skin, [point(712, 198), point(728, 20), point(744, 198)], point(728.3, 14.3)),
  (:dangle, [point(380, 210), point(380, 20)], point(380.1, 16.1)),
  (:cord, [point(570, 100), point(728, 20), point(886, 100)], point(728.3, 14.3)),
  (:bird, ring(point(380, 160), 50), point(380.1, 104.1)),
  (:scenery, [point(260, 85)], point(260.1, 80.1)),
]

test "a stroke joins what it touches, unless it's over 400 units wide or high and that isn't scenery" (
  steps: u8,
) {
  (kind, path, from) = each(hosts)
  length = 4.0 * F64(each(100, 101, Int(steps)))
  (up, left) = (point(0, -length), point(-length, 0))
  stroke = thin([from] + each([from + up], [from + left]))
  var outfit = Outfit()
  expect draw(edit outfit, path) == :made(kind)
  expect outfit.add(0, stroke)
    == if length > 400.0 and kind != :scenery { :made(:scenery) } else { :joined(kind) }
}

test "a stroke that's long, but no more than 400 units wide and high, still joins a dangle" {
  var outfit = Outfit()
  _ = draw(edit outfit, string)
  expect draw(edit outfit, [point(975, 140), point(1370, 140), point(1370, 535)])
    == :joined(:dangle)
}

test "grass that brushes a newer bell still joins the scenery that it touches" {
  var outfit = Outfit()
  expect draw(edit outfit, [point(120, 535), point(120, 480)]) == :made(:scenery)
  expect draw(edit outfit, [point(430, 400), point(430, 530)]) == :made(:dangle)
  expect draw(edit outfit, [point(100, 535), point(960, 535)]) == :joined(:scenery)
}

test "a later stroke joins a ring by its color, which it didn't while that was hollow" {
  var outfit = wearing([ring(point(728, 420), 50)])
  is_poured = each(true, false)
  if is_poured { _ = outfit.pour(:blue, point(728, 430), Pose.on(0)) }
  expect outfit.add(0, thin([point(728, 430)]))
    == if is_poured { :joined(:dangle) } else { :made(:scenery) }
}

// A mark of each kind, and a place in the air that touches it.
const touched_in_air: List<(Kind, List<Point>, Point)> = [
  (:skin, party_hat, point(728, 92)),
  (:dangle, [point(430, 400), point(430, 480)], point(430, 484)),
  (:cord, [point(570, 100), point(886, 100)], point(728, 100)),
  (:bird, ring(point(400, 180), 32), point(400, 144)),
  (:scenery, [point(260, 85), point(260, -50)], point(260, 90)),
]

test "inside a poured frame, a stroke joins the other mark that it touches, whichever is newer" {
  (kind, path, at) = each(touched_in_air)
  (paths, host): (List<List<Point>>, Int) = each(([path, sky_frame], 0), ([sky_frame, path], 1))
  var outfit = wearing(paths)
  expect outfit.pour(:blue, point(150, 300), Pose.on(0)) == :shape(:scenery)
  expect outfit.add(0, thin([at])) == :joined(kind)
  expect outfit.worn[host].mark.trimmings.size == 1
  expect outfit.add(0, thin([point(150, 300)])) == :joined(:scenery)
  expect outfit.marks().map(mark => mark.trimmings.size) == [1, 1]
}

// How a mark lies at `above_rump`. Those that aren't scenery stand on the back, far below.
table Neighbor    | is_touched: Bool | is_only_color: Bool | is_scenery: Bool {
  line            | true             | false               | true
  pale            | true             | false               | true
  hollow          | false            | false               | true
  color           | true             | true                | true
  color_and_edge  | true             | false               | true
  color_and_dab   | true             | false               | true
  color_and_pale  | true             | false               | true
  joined_color    | true             | true                | true
  color_elsewhere | false            | false               | true
  paint           | true             | false               | false
  color_of_paint  | true             | false               | false
}

fn Neighbor.strokes(self) -> List<Stroke> {
  (round, back) = (ring(above_rump, 40), point(300, 260))
  match self {
    :line => [thin([above_rump])]
    :pale => [thin(round)]
    :hollow => [thin(ring(above_rump - point(0, 50), 120))]
    :color => [thin(round, poured: :blue)]
    :color_and_edge => [thin(ring(above_rump + point(35, 0), 40), poured: :blue)]
    :color_and_dab => [thin(round, poured: :blue), thin([above_rump])]
    :color_and_pale => [thin(round, poured: :blue), thin(ring(above_rump, 25))]
    :joined_color => [thin([above_rump + point(40, 0)]), thin(round, poured: :blue)]
    :color_elsewhere => [thin(ring(above_rump + point(100, 0), 40), poured: :blue)]
    :paint => [thin([back]), thin([above_rump])]
    :color_of_paint => [thin([back]), thin(round, poured: :blue)]
  }
}

test "a stroke joins the newest mark that it touches, but scenery's poured color comes last" (
  drawn: List<Neighbor>,
) {
  neighbors = drawn[..min(drawn.size, 5)]
  var marks = List<Mark>()
  for neighbor in neighbors {
    var alone = Outfit()
    expect alone.add_whole(0, neighbor.strokes())
      == :made(if neighbor.is_scenery { :scenery } else { :skin })
    marks.append(alone.marks())
  }

  var outfit = Outfit()
  outfit.change_into(marks)
  _ = outfit.add(0, thin([above_rump]))
  all = List.filled_by(marks.size, i => i)
  ranked = all.filter(i => neighbors[i].is_touched).sorted_by(i => not neighbors[i].is_only_color)
  expect all.filter(i => outfit.worn[i].mark != marks[i]) == ranked[max(ranked.size - 1, 0)..]
}

test "grass that brushes a bell still joins a poured frame, since it can't join the bell" {
  var outfit = wearing([[point(430, 400), point(430, 530)], sky_frame])
  expect outfit.pour(:blue, point(150, 300), Pose.on(0)) == :shape(:scenery)
  expect outfit.add(0, thin([point(150, 535), point(900, 535)])) == :joined(:scenery)
}

test "a pompom goes with its hat" {
  var outfit = Outfit()
  expect draw(edit outfit, [point(712, 198), point(728, 120), point(744, 198)]) == :made(:skin)
  expect draw(edit outfit, [point(728, 114)]) == :joined(:skin)
  expect distance(settle_on(edit outfit, 0)[1], point(728, 114)) < 0.2
  expect settle_on(edit outfit, 540)[1].y > 220.0
}

test "a stroke that joins paint is exactly where it was drawn on its own frame, after a reload too" (
  hat_frame: Frame,
  plume_frame: Frame,
  later: Frame,
  lean: u8,
) {
  var outfit = Outfit()
  face = head.axes(Pose.on(hat_frame).stance)
  hat = [point(-16, -70), point(0, -150), point(16, -70)].map(at => face.place(at))
  expect outfit.add(hat_frame, thin(hat)) == :made(:skin)

  pose = Pose.on(plume_frame)
  peak = outfit.worn[0].points(pose)[20]
  plume = thin([peak, peak + point(F64(lean) / 8.0 - 16.0, -90)], crayon: :blue)
  expect outfit.add(plume_frame, plume) == :joined(:skin)
  outfit.ride(0.1, Pose.on(later), breeze)

  for worn in [outfit.worn[0], reloaded(outfit).worn[0]] {
    expect inks(worn, pose).last()?.points == plume.points()
  }
}

// A hat with no base, and a pompom that touches its peak.
fn hat_and_pompom(frame: Frame) -> (Stroke, Stroke) {
  face = head.axes(Pose.on(frame).stance)
  (
    thin([point(-16, -70), point(0, -150), point(16, -70)].map(at => face.place(at))),
    thin(ring(face.place(point(0, -162)), 12)),
  )
}

test "a pompom is just where it was drawn, whether it came first, second or with its hat" (
  frame: Frame,
) {
  (hat, pompom) = hat_and_pompom(frame)
  var outfit = Outfit()
  if each(true, false) {
    _ = outfit.add_whole(frame, [hat, pompom])
  } else {
    for stroke in each([hat, pompom], [pompom, hat]) { _ = outfit.add(frame, stroke) }
  }

  expect outfit.worn.size == 1
  expect inks(outfit.worn[0], Pose.on(frame)).map(ink => ink.points)
    == [hat.points(), pompom.points()]
}

test "a pompom turns with the head" (drawn_on: Frame, seen_on: Frame) {
  (hat, pompom) = hat_and_pompom(drawn_on)
  var outfit = Outfit()
  _ = outfit.add_whole(drawn_on, [hat, pompom])
  (before, after) = (head.axes(Pose.on(drawn_on).stance), head.axes(Pose.on(seen_on).stance))
  shown = inks(outfit.worn[0], Pose.on(seen_on))[1].points
  for i, at in pompom.points() {
    expect distance(shown[i], after.place(before.measure(at))) < 0.4
  }
}

test "a bead that's joined to the middle of a cord sags with it" {
  var outfit = Outfit()
  expect draw(edit outfit, [point(570, 100), point(886, 100)]) == :made(:cord)
  expect draw(edit outfit, [point(728, 100)]) == :joined(:cord)
  expect distance(settle_on(edit outfit, 0)[1], point(728, 156)) < 4.0
}
