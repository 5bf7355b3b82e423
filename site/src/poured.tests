// Shapes that the bucket has filled, as a child sees them on the page.
import test_tabs { BrowserTab, open_tab, wait }
import ./animal/pose { Pose }
import ./draw/buffalo { outline_color }
import ./draw/shades { shades_of }
import ./geometry { Point, point }
import ./marks/mark { Mark }
import ./marks/shapes { ring }
import ./testing/child {
  counts, draw_in, draw_line, go_to, open_bare, pour, remark, reopen, save_marks, seen_at,
}
import ./testing/colors {
  beak_orange, black, blue, gray, green, orange, purple, red, white, yellow,
}
import ./testing/doodles { medium, party_hat, sky_frame, thin, wear }
import ./testing/places { carried, is_well_on }

with test_tabs

test "a nose ring and a bird are solid inside their own lines, and the eraser takes the color too" {
  set_time_limit(120s)
  (nose_ring, bird) = (point(728, 410), point(405, 198))
  tab = open_bare()
  draw_line(tab, ring(point(728, 400), 30))
  draw_in(tab, "Blue", ring(point(400, 180), 32))
  wait(3s)
  features = List.filled_by(50, i => point(400.0 + F64(i), 172.0 + F64(i / 30) * 2.0))
  pale = features.map(at => seen_at(tab, at))
  for at in [nose_ring, point(400, 180)] { pour(tab, "Orange", at) }
  expect counts(tab) == "0 1 0 1 0" and remark(tab).starts_with("Orange bird!")
  expect seen_at(tab, nose_ring) == orange and seen_at(tab, point(728, 430)) == red
  expect seen_at(tab, bird) == orange and seen_at(tab, point(400, 148)) == blue
  for color in [outline_color, beak_orange] {
    expect seen_at(tab, features[pale.find(color) else panic("there's no eye or beak")]) == color
  }

  tab.click("Eraser")
  draw_line(tab, [point(728, 400)])
  expect counts(tab) == "0 0 0 1 0" and seen_at(tab, nose_ring) != orange
}

test "a frame is poured behind the buffalo, and an open saddle is ignored" {
  set_time_limit(120s)
  (beside, saddle) = (point(150, 300), point(430, 260))
  tab = open_bare()
  draw_line(tab, sky_frame)
  draw_line(tab, [point(380, 205), point(380, 300), point(480, 300), point(480, 205)])
  pour(tab, "Blue", beside)
  expect seen_at(tab, beside) == blue and seen_at(tab, saddle) == gray
  pour(tab, "Green", saddle)
  reopen(tab)
  expect seen_at(tab, saddle) == green and seen_at(tab, point(300, 280)) == green
  expect seen_at(tab, point(430, 300)) == red and counts(tab) == "1 0 0 0 1"
  second = open_tab("/")
  wait(200ms)
  expect seen_at(tab, beside) == blue and seen_at(second, beside) == blue
}

test "a ring on a far leg is solid on a coat, and all of it passes behind the near leg" {
  set_time_limit(120s)
  middle = point(612, 465)
  tab = open_bare()
  pour(tab, "Teal", point(612, 470))
  draw_in(tab, "Red", ring(middle, 14))
  pour(tab, "Yellow", middle)
  expect seen_at(tab, middle) == yellow and seen_at(tab, middle - point(0, 14)) == red
  expect seen_at(tab, middle - point(0, 30)) == shades_of(:teal).far

  var times_hidden = 0
  for frame in 15..70 {
    pose = Pose.on(frame)
    places = [middle, middle - point(0, 14), middle - point(0, 30)].map(
      at => carried(:far_front_leg, at, pose)
    )
    hidden = places.filter(
      at => is_well_on(pose, :near_front_leg, at)
        and 12.0 < pose.hide(:near_front_leg).nearest_spot(at).along < 16.5
    )
    if hidden.is_empty() { continue }
    go_to(tab, frame)
    expect hidden.all(at => seen_at(tab, at) == gray)
    if hidden.has(places[0]) { times_hidden += 1 }
  }

  expect times_hidden > 0
}

test "a ring across the body and a near leg is poured over both, inside a line of its full width" {
  set_time_limit(120s)
  center = point(530, 320)
  (on_body, on_leg) = (point(500, 295), point(550, 355))
  tab = open_bare()
  draw_in(tab, "Red", ring(center, 65), tip: "Thick")
  pour(tab, "Yellow", each(on_body, on_leg))
  for frame in [0, 45, 540] {
    pose = Pose.on(frame)
    go_to(tab, frame)
    expect seen_at(tab, carried(:body, on_body, pose)) == yellow
    expect seen_at(tab, carried(:near_front_leg, on_leg, pose)) == yellow
    for radius in [58.0, 64.0, 65.0, 66.0, 72.0] {
      expect seen_at(tab, carried(:body, center - point(0, radius), pose)) == red
    }
  }
}

test "a shape that's partly on a far leg is poured on the body, but behind all of a near leg" {
  set_time_limit(120s)
  shape = [point(480, 270), point(615, 270), point(615, 450), point(480, 450), point(480, 270)]
  tab = open_bare()
  draw_line(tab, shape)
  expect counts(tab) == "1 0 0 0 0"
  pour(tab, "Yellow", point(540, 295))
  expect [point(540, 295), point(600, 430), point(500, 430)].all(at => seen_at(tab, at) == yellow)
  for frame in [0, 20, 45, 350, 540] {
    leg = Pose.on(frame).hide(:near_front_leg)
    go_to(tab, frame)
    for along in [0.7, 1.5, 3.0, 6.0] { expect seen_at(tab, leg.at(along, 0.5)) == gray }
  }

  // The leg hides the shape, so a pour there is a coat.
  go_to(tab, 0)
  pour(tab, "Blue", point(560, 380))
  expect seen_at(tab, point(560, 380)) == blue and seen_at(tab, point(540, 295)) == yellow
}

test "a poured hat takes in the dot that's inside it, and they ride on the head" {
  set_time_limit(120s)
  (dot, felt, peak) = (point(728, 160), point(728, 180), point(728, 102))
  tab = open_bare()
  draw_in(tab, "Purple", party_hat)
  draw_in(tab, "Black", [dot])
  expect counts(tab) == "1 0 0 0 1"
  pour(tab, "Yellow", felt)
  expect counts(tab) == "1 0 0 0 0"
  for frame in [0, 330, 350, 372, 0] {
    go_to(tab, frame)
    expect [dot, felt, peak].map(at => seen_at(tab, carried(:head, at, Pose.on(frame))))
      == [black, yellow, purple]
  }

  tab.click("Undo")
  wait(200ms)
  expect counts(tab) == "1 0 0 0 1" and seen_at(tab, dot) == black and seen_at(tab, felt) != yellow
}

fn draw_target(tab: BrowserTab) {
  draw_in(tab, "White", [point(430, 300)])
  for radius in [30.0, 70.0] { draw_in(tab, "Black", ring(point(430, 300), radius)) }
}

test "rings round a dab make a target, whichever is poured first" {
  set_time_limit(120s)
  tab = open_bare()
  draw_target(tab)
  pours = [("Green", point(430, 315)), ("Red", point(430, 350))]
  for i in each([0, 1], [1, 0]) { pour(tab, pours[i].0, pours[i].1) }
  expect [300.0, 315.0, 330.0, 350.0, 370.0].map(y => seen_at(tab, point(430, y)))
    == [white, green, black, red, black]
  expect seen_at(tab, point(300, 280)) == gray and counts(tab) == "3 0 0 0 0"
}

test "a spot on the body shows on a blanket that lies over a leg too, whichever came first" {
  set_time_limit(120s)
  spot = point(490, 360)
  lines: List<(Text, List<Point>)> = [("Black", [spot]), ("Red", ring(point(510, 335), 65))]
  tab = open_bare()
  for i in each([0, 1], [1, 0]) { draw_in(tab, lines[i].0, lines[i].1) }

  pour(tab, "Yellow", point(500, 300))
  expect counts(tab) == "2 0 0 0 0" and seen_at(tab, point(500, 300)) == yellow
  for frame in [0, 10, 20, 30, 350, 540] {
    go_to(tab, frame)
    expect seen_at(tab, carried(:body, spot, Pose.on(frame))) == black
  }
}

// A mark of paint on one part, with a poured ring joined to it.
fn poured_ring(on: Point, center: Point, radius: F64) -> Mark {
  var worn = wear(thin([on]))
  worn.trim([thin(ring(center, radius))], Pose.on(0))
  worn.pour(1, :yellow)
  worn.mark
}

test "a spot on a far leg shows inside a color on a near one, but still passes behind that leg" {
  set_time_limit(120s)
  (spot, shin) = (point(612, 465), point(540, 450))
  marks = [Mark { frame: 0, stroke: medium([spot], crayon: :black) }, poured_ring(shin, shin, 150)]
  tab = open_bare()
  save_marks(tab, marks)
  var times_hidden = 0, times_shown = 0
  for frame in 0..60 by 3 {
    pose = Pose.on(frame)
    at = carried(:far_front_leg, spot, pose)
    go_to(tab, frame)
    expect seen_at(tab, carried(:near_front_leg, point(552, 400), pose)) == yellow
    if is_well_on(pose, :near_front_leg, at) {
      expect seen_at(tab, at) == yellow
      times_hidden += 1
    } else if pose.hide(:near_front_leg).distance_to(at) > 6.0 {
      expect seen_at(tab, at) == black
      times_shown += 1
    }
  }

  expect times_hidden > 0 and times_shown > 0
}
