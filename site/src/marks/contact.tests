import ../animal/routine { Frame }
import ../geometry { point }
import ../testing/doodles { medium }
import ./attachment { Attachment, choose }
import ./shapes { ring }

fn judge(path: [Point], frame: Frame = 0) -> Attachment {
  choose(measure(medium(path), Pose.on(frame)))
}

test "spots, stripes and hats are skin" {
  expect judge([point(400, 300)]) == :skin
  expect judge(ring(point(400, 240), 22)) == :skin
  expect judge([point(400, 185), point(400, 440)]) == :skin
  expect judge([point(708, 198), point(728, 120), point(748, 198)]) == :skin
}

test "a closed hat is skin, from any corner and either way round" {
  corners = [point(728, 100), point(766, 210), point(690, 210)]
  (start, step) = (each(0..3), each(1, 2))
  expect judge(List.filled_by(4, i => corners[(start + i * step) % 3])) == :skin
}

test "a line from a horn, the belly or the back dangles" {
  expect judge([point(890, 140), point(930, 260)]) == :dangle(0)
  expect judge([point(420, 480), point(420, 400)]) == :dangle(20)
  expect judge([point(380, 210), point(380, 130)]) == :dangle(0)
}

test "a line that just misses a horn still catches it" {
  expect judge([point(914, 140), point(990, 140)]) == :dangle(0)
  expect judge([point(925, 140), point(990, 140)]) == :scenery
}

test "a line or a wheel that begins on the outline of a sole hangs from the hoof" {
  leg = Pose.on(0).hide(:near_hind_leg)
  sole = leg.at(leg.length(), 0.5) + point(0, 2)
  expect judge([sole, sole + point(0, 50)]) == :dangle(0)
  expect judge(ring(sole + point(0, 14), 14)) == :dangle(0)
}

test "a line between horns, between legs, or from the face to the back is a cord" {
  expect judge([point(570, 100), point(886, 100)]) == :cord(0, 79)
  expect judge([point(310, 480), point(530, 480)]) == :cord(0, 55)
  expect judge([point(700, 330), point(460, 260)]) is :cord(0, _)
}

test "a little shape is a bird only on the back" {
  expect judge(ring(point(380, 190), 20)) == :bird
  expect judge(ring(point(380, 180), 20)) == :bird
  expect judge([point(355, 175), point(380, 208), point(405, 175)]) == :bird
  expect judge(ring(point(380, 130), 80)) == :skin
  expect judge(ring(point(420, 438), 20)) is :dangle(_)
}

test "a stroke is judged by the frame that it's drawn on" {
  expect judge([point(400, 250)], frame: 0) == :skin
  expect judge([point(400, 250)], frame: 540) == :scenery
}
