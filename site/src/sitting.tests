// Hats, crowns and wings that stand on the buffalo, as a child sees them on the page.
import test_tabs { wait }
import ./animal/head
import ./animal/pose { Pose }
import ./animal/routine { Frame, stance_at, time_of }
import ./geometry { Point, point }
import ./testing/child { counts, draw_line, go_to, is_seen_at, open_bare, remark, reopen, seen_at }
import ./testing/colors { red }
import ./testing/doodles { crown, spikes }
import ./testing/places { carried }

with test_tabs

// Where something that's fixed to the head on one frame has got to on another.
fn with_head(at: Point, from: Frame, to: Frame) -> Point {
  head.axes(stance_at(time_of(to))).place(head.axes(stance_at(time_of(from))).measure(at))
}

test "a crown is paint, and stays up on the head" {
  set_time_limit(120s)
  tab = open_bare()
  draw_line(tab, crown)
  expect counts(tab) == "1 0 0 0 0" and remark(tab).starts_with("Paint!")
  wait(3s)
  expect is_seen_at(tab, red, crown)
  for frame in [350, 540] {
    go_to(tab, frame)
    wait(1s)
    expect is_seen_at(tab, red, spikes.map(at => with_head(at, 0, frame)))
  }

  expect seen_at(tab, spikes[1]) != red
  go_to(tab, 0)
  expect is_seen_at(tab, red, crown)
}

test "a closed wing is still up after a whole routine and a reload" {
  set_time_limit(120s)
  wing = [point(400, 230), point(300, 60), point(470, 110), point(440, 230), point(400, 230)]
  tab = open_bare()
  draw_line(tab, wing)
  tab.set_frame_rate(4)
  tab.click("Play")
  wait(23s)
  reopen(tab)
  expect counts(tab) == "1 0 0 0 0" and is_seen_at(tab, red, wing)
}

test "a hat that's put on the sleeping buffalo gets up with it" {
  hat = [point(700, 345), point(745, 235), point(776, 350), point(700, 345)]
  tab = open_bare()
  go_to(tab, 540)
  draw_line(tab, hat)
  expect counts(tab) == "1 0 0 0 0"
  go_to(tab, 0)
  wait(1s)
  expect is_seen_at(tab, red, hat.map(at => with_head(at, 540, 0)))
  go_to(tab, 540)
  expect is_seen_at(tab, red, hat)
}

test "an open line that's drawn up from the back still falls" {
  tab = open_bare()
  draw_line(tab, [point(350, 208), point(340, 100)])
  wait(3s)
  expect counts(tab) == "0 1 0 0 0"
  expect seen_at(tab, point(341, 110)) != red and seen_at(tab, point(350, 300)) == red
}

// The crayon runs on past its start, by about 30 units.
const overshot_hat = [
  point(700, 177), point(728, 100), point(766, 205), point(690, 205), point(710, 149),
]

test "a hat whose line runs on past its start is paint, and stays up on the head" {
  set_time_limit(120s)
  hat: List<Point> = each(overshot_hat, overshot_hat.reversed(), [
    point(690, 205), point(728, 100), point(766, 205), point(690, 205), point(700, 177),
  ])

  tab = open_bare()
  draw_line(tab, hat)
  expect counts(tab) == "1 0 0 0 0"
  go_to(tab, 350)
  wait(1s)
  expect is_seen_at(tab, red, hat.map(at => with_head(at, 0, 350)))
  go_to(tab, 0)
  expect is_seen_at(tab, red, hat)
}

test "a bell and a balloon that are drawn in one line with their strings still dangle" {
  path: List<Point> = each(
    [
      point(430, 400), point(430, 440), point(455, 465), point(430, 490), point(405, 465),
      point(430, 440),
    ],
    [
      point(350, 208), point(350, 110), point(380, 80), point(350, 50), point(320, 80),
      point(350, 110),
    ],
  )

  tab = open_bare()
  draw_line(tab, path)
  expect counts(tab) == "0 1 0 0 0"
}

test "an open wing that crosses a horn stays on the back when the head moves" {
  set_time_limit(120s)
  wing: List<Point> = [
    point(500, 230), point(600, 150), point(520, 60), point(400, 80), point(450, 230),
  ]
  tab = open_bare()
  draw_line(tab, each(wing, wing.reversed()))
  expect counts(tab) == "1 0 0 0 0"

  // Its top, and then its rear edge all the way down into the back.
  places = [wing[2]] + List.filled_by(7, i => wing[3].mix(wing[4], F64(i) / 6.0))
  for frame in [350, 540] {
    go_to(tab, frame)
    expect is_seen_at(tab, red, places.map(at => carried(:body, at, Pose.on(frame))))
  }
}
