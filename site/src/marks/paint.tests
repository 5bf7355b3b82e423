import ../geometry { distance, point }

expect owners([none, Part.tail, none, Part.body, none]) == [:tail, :tail, :tail, :body, :body]

test "what's in the air goes with both ends' part only if it's more than half of the line" {
  (body, horn) = (some(Part.body), some(Part.left_horn))
  expect owners([body, none, horn, none, none, none, body])[3] == :body
  expect owners([body, none, horn, none, none, body])[3] == :left_horn
  expect owners([body, none, horn, none, none, none, some(Part.tail)])[3] == :left_horn
}

fn on_body(frame: Frame, points: [Point]) -> Paint {
  Paint(frame, points.map(Dot.near), points.map(_ => Part.body))
}

test "paint stays on the same bit of the body" (drawn_on: Frame, seen_on: Frame, x: u8, y: u8) {
  (along, across) = (3.0 + F64(x) / 8.0, 0.02 + F64(y) / 270.0)
  paint = on_body(drawn_on, [Pose.on(drawn_on).hide(:body).at(along, across)])
  later = Pose.on(seen_on)
  expect distance(paint.points(later)[0], later.hide(:body).at(along, across)) < 0.25
}

test "paint keeps up with the end of each part" (drawn_on: Frame, seen_on: Frame, part: Part) {
  (hide, later) = (Pose.on(drawn_on).hide(part), Pose.on(seen_on))
  along = hide.length() - 2.5
  paint = Paint(drawn_on, [Dot.near(hide.at(along, 0.4))], [part])
  expect distance(paint.points(later)[0], later.hide(part).at(along, 0.4)) < 0.25
}

test "a line along the belly stretches as the buffalo lies down, and then comes back" {
  ends = [point(340, 390), point(500, 390)]
  paint = on_body(40, ends)
  lying = paint.points(Pose.on(540))
  expect distance(lying[0], lying[1]) > 165.0 and lying[0].y > 480.0
  expect paint.points(Pose.on(40)) == ends
}
