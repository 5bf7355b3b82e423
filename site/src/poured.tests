// Shapes that the bucket has filled, as a child sees them on the page.
import test_tabs { open_tab, wait }
import ./animal/pose { Pose }
import ./draw/buffalo { outline_color }
import ./geometry { point }
import ./marks/shapes { ring }
import ./testing/child {
  counts, draw_in, draw_line, go_to, open_bare, pour, press_key, remark, reopen, seen_at,
}
import ./testing/colors { beak_orange, black, blue, gray, green, orange, purple, red, yellow }
import ./testing/doodles { party_hat, sky_frame }
import ./testing/places { carried }

with test_tabs

test "a nose ring and a bird are solid inside their own lines, and the eraser takes the color too" {
  set_time_limit(120s)
  (nose_ring, bird) = (point(728, 410), point(405, 198))
  tab = open_bare()
  draw_line(tab, ring(point(728, 400), 30))
  draw_in(tab, "Blue", ring(point(400, 180), 32))
  wait(3s)
  features = List.filled_by(50, i => point(400.0 + F64(i), 172.0 + F64(i / 30) * 2.0))
  pale = features.map(at => seen_at(tab, at))
  for at in [nose_ring, point(400, 180)] { pour(tab, "Orange", at) }
  expect counts(tab) == "0 1 0 1 0" and remark(tab).starts_with("Orange bird!")
  expect seen_at(tab, nose_ring) == orange and seen_at(tab, point(728, 430)) == red
  expect seen_at(tab, bird) == orange and seen_at(tab, point(400, 148)) == blue
  for color in [outline_color, beak_orange] {
    expect seen_at(tab, features[pale.find(color) else panic("there's no eye or beak")]) == color
  }

  tab.click("Eraser")
  draw_line(tab, [point(728, 400)])
  expect counts(tab) == "0 0 0 1 0" and seen_at(tab, nose_ring) != orange
}

test "a frame is poured behind the buffalo, and an open saddle is ignored" {
  set_time_limit(120s)
  (beside, saddle) = (point(150, 300), point(430, 260))
  tab = open_bare()
  draw_line(tab, sky_frame)
  draw_line(tab, [point(380, 205), point(380, 300), point(480, 300), point(480, 205)])
  pour(tab, "Blue", beside)
  expect seen_at(tab, beside) == blue and seen_at(tab, saddle) == gray
  pour(tab, "Green", saddle)
  reopen(tab)
  expect seen_at(tab, saddle) == green and seen_at(tab, point(300, 280)) == green
  expect seen_at(tab, point(430, 300)) == red and counts(tab) == "1 0 0 0 1"
  second = open_tab("/")
  wait(200ms)
  expect seen_at(tab, beside) == blue and seen_at(second, beside) == blue
}

test "a ring across the body and a near leg is poured over both, inside a line of its full width" {
  set_time_limit(120s)
  center = point(530, 320)
  (on_body, on_leg) = (point(500, 295), point(550, 355))
  tab = open_bare()
  draw_in(tab, "Red", ring(center, 65), tip: "Thick")
  pour(tab, "Yellow", each(on_body, on_leg))
  for frame in [0, 45, 540] {
    pose = Pose.on(frame)
    go_to(tab, frame)
    expect seen_at(tab, carried(:body, on_body, pose)) == yellow
    expect seen_at(tab, carried(:near_front_leg, on_leg, pose)) == yellow
    for radius in [58.0, 64.0, 65.0, 66.0, 72.0] {
      expect seen_at(tab, carried(:body, center - point(0, radius), pose)) == red
    }
  }
}

test "a poured hat takes in the dot that's inside it, and they ride on the head" {
  set_time_limit(120s)
  (dot, felt, peak) = (point(728, 160), point(728, 180), point(728, 102))
  tab = open_bare()
  draw_in(tab, "Purple", party_hat)
  draw_in(tab, "Black", [dot])
  expect counts(tab) == "1 0 0 0 1"
  pour(tab, "Yellow", felt)
  expect counts(tab) == "1 0 0 0 0"
  for frame in [0, 330, 350, 372, 0] {
    go_to(tab, frame)
    expect [dot, felt, peak].map(at => seen_at(tab, carried(:head, at, Pose.on(frame))))
      == [black, yellow, purple]
  }

  tab.click("Undo")
  wait(200ms)
  expect counts(tab) == "1 0 0 0 1" and seen_at(tab, dot) == black and seen_at(tab, felt) != yellow
}

test "a pour takes in scenery that the buffalo hides, and Undo hides it again" {
  set_time_limit(120s)
  on_ring = point(420, 245)
  tab = open_bare()
  go_to(tab, 540)
  draw_in(tab, "Blue", ring(point(420, 260), 15))
  go_to(tab, 0)
  draw_in(tab, "Red", ring(point(420, 270), 45))
  expect counts(tab) == "1 0 0 0 1" and seen_at(tab, on_ring) == gray
  pour(tab, "Yellow", point(450, 280))
  expect counts(tab) == "1 0 0 0 0" and seen_at(tab, on_ring) == blue
  press_key(tab, "ctrl+z")
  expect counts(tab) == "1 0 0 0 1" and seen_at(tab, on_ring) == gray
  press_key(tab, "ctrl+shift+z")
  expect counts(tab) == "1 0 0 0 0" and seen_at(tab, on_ring) == blue
}
